import icons { Icon }
import ../../src/lanes { WeekOffset }

// Moves a screen `step` weeks at a time. `offset` is how many weeks it is from this one.
pub view WeekNav(edit offset: WeekOffset, step: Int) {
  // At either end of the range, it stays where it is.
  fn move_by(weeks: Int) { @offset = WeekOffset.of(@offset + weeks) else @offset }

  <div class="segmented" role="group" aria-label="Weeks">
    <button class="icon" aria-label="Earlier" on.click={move_by(-step)}>
      <Icon name={icons.chevron_left}/>
    </button>
    <button on.click={@offset = 0}>"Today"</button>
    <button class="icon" aria-label="Later" on.click={move_by(step)}>
      <Icon name={icons.chevron_right}/>
    </button>
  </div>
}
