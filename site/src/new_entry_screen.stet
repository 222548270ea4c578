// Where a performer adds own work.
import editing { Draft }
import router
import widgets/toasts
import ../../src/account
import ../../src/own_work { Terms }
import ./entry_fields { EntryFields, EntryPreview }
import ./layout { Shell }

view NewEntryScreen() at "/own-work" in Shell {
  live me = await Server.account.me()
  var draft = Draft<Terms>.blank().preset((edit new) => {
    new.date.set(@me.today)
    new.kind.set(:chat)
    new.hours.set(2)
    new.extra.set(0)
  })

  <title>"Add own work"</title>
  <h1>"Add own work"</h1>

  // A title may be private, so what's typed isn't kept on the device.
  <form
    class="job-form"
    edits={edit @draft}
    key={1}
    data-never-store=""
    on.submit={
      _ = await Server.own_work.add(form)
      toasts.show("Your own work is saved.", kind: :success)
      router.return_to("/schedule")
    }
  >
    <div class="stack"><EntryFields draft={edit @draft}/></div>
    <EntryPreview draft={edit @draft}/>
    <div class="row">
      <button class="primary">"Save"</button>
      <button type="button" on.click={router.return_to("/schedule")}>"Cancel"</button>
    </div>
  </form>
}
