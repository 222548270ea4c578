// One entry of own work, which its performer can change or remove.
import calls
import editing { Draft }
import router
import widgets/dialog
import widgets/toasts
import ../../src/own_work { EntryCard }
import ./entry_fields { EntryFields, EntryPreview }
import ./job_parts { WorkFacts }
import ./layout { Shell }
import ./words

view EntryScreen(id: Text) at "/own-work/{id}" in Shell {
  live card = await Server.own_work.one(id)
  live terms = @card.terms

  // The entry's title may be private, so it's kept out of the browser's history.
  <title>"Own work"</title>
  if @card.may_change {
    <h1>"Change own work"</h1>
    <Editor card={@card}/>
  } else {
    <h1>{@terms.title}</h1>
    <p class="row">
      <WorkFacts kind={@terms.kind} date={@terms.date} hours={@terms.hours} points={@card.points}/>
    </p>
    <p class="muted">"This own work can no longer be changed or removed."</p>
  }
}

view Editor(card: EntryCard) {
  live decision = calls.deciding_on(card)
  var draft = Draft.of(card.terms)

  fn leave(message: Str) {
    toasts.show(message, kind: :success)
    router.return_to("/schedule")
  }

  <form
    class="job-form"
    edits={edit @draft}
    key={card.id}
    data-never-store=""
    on.submit={
      await Server.own_work.change(card.id, form)
      leave("Your change is saved.")
    }
  >
    <div class="stack"><EntryFields draft={edit @draft}/></div>
    <EntryPreview draft={edit @draft} replaced_id={card.id}/>
    <div class="row">
      <button class="primary">"Save"</button>
      <button type="button" on.click={router.return_to("/schedule")}>"Back"</button>
      <button
        type="button"
        class="ghost"
        on.click={
          if await dialog.confirm(
            "Remove “{card.terms.title}”?",
            accept: "Remove it",
            is_destructive: true,
          ) {
            await Server.own_work.remove(@decision.seen)
            leave("It's removed.")
          }
        }
      >
        "Remove"
      </button>
      if card.is_weekly {
        <button
          type="button"
          class="ghost"
          on.click={
            detail: Text = "This also removes every entry of its series after {words.day(card.terms.date)}, even those that you've changed."
            if await dialog.confirm(
              "Remove “{card.terms.title}” and later ones?",
              detail: detail,
              accept: "Remove them",
              is_destructive: true,
            ) {
              await Server.own_work.remove_with_later(@decision.seen)
              leave("They're removed.")
            }
          }
        >
          "Remove this and later ones"
        </button>
      }
    </div>
  </form>
}
