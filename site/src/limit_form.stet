import editing { Draft }
import widgets/toasts
import ../../src/limits { Limit }

pub view LimitForm(limit: Limit?) {
  var draft = Draft.of(limit)

  // What isn't a valid limit has no value, just as a blank box has none.
  live is_saved = if limit is none { not @draft.is_on() } else { @draft.value() == limit }

  <form
    class="field-and-button"
    edits={edit @draft}
    key={1}
    on.submit={
      await Server.limits.set(form)
      toasts.show("Your limit is saved.", kind: :success)
    }
  >
    <div>
      <label>
        "Points in any three days"
        <input type="number" min="0" value={edit @draft} required/>
      </label>
    </div>
    <button class.primary={limit is none}>"Save limit"</button>
  </form>
  if not @is_saved {
    <p class="alert warning" role="status">
      "Not saved."
      if limit is some(saved) { " Your limit is still {saved}." }
    </p>
  }
}
