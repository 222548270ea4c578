import icons { Icon }

// Moves a screen `step` weeks at a time. `offset` is how many weeks it is from this one.
pub view WeekNav(edit offset: Int, step: Int) {
  <div class="segmented" role="group" aria-label="Weeks">
    <button class="icon" aria-label="Earlier" on.click={@offset -= step}>
      <Icon name={icons.chevron_left}/>
    </button>
    <button on.click={@offset = 0}>"Today"</button>
    <button class="icon" aria-label="Later" on.click={@offset += step}>
      <Icon name={icons.chevron_right}/>
    </button>
  </div>
}
