// Where a performer adds own work.
import editing { Draft }
import router
import time { Date }
import widgets/toasts
import ../../src/fit { Fit }
import ../../src/own_work { Terms }
import ./entry_fields { EntryFields, EntryPreview }
import ./fit_view { FitList }
import ./layout { Field, Shell }

view NewEntryScreen() at "/own-work" in Shell {
  live today = await Server.own_work.default_date()
  var series: List<Fit>? = none

  <title>"Add own work"</title>
  if @series is some(fits) {
    <SeriesSaved fits={fits}/>
  } else {
    <h1>"Add own work"</h1>
    <NewEntryForm today={@today} on.skip={@series = value}/>
  }
}

// `on.skip` hears of a series that was saved without some of its dates.
view NewEntryForm(today: Date, on.skip: List<Fit>) {
  var until: Date? = none
  var draft = Draft<Terms>.blank().preset((edit new) => {
    new.date.set(today)
    new.kind.set(:chat)
    new.hours.set(2)
    new.extra.set(0)
  })

  // A title may be private, so what's typed isn't kept on the device.
  <form
    class="job-form"
    edits={edit @draft}
    key={1}
    data-never-store=""
    on.submit={
      if @until is none {
        _ = await Server.own_work.add(form)
      } else {
        fits = await Server.own_work.add_weekly(form)
        if fits.any(fit => fit.verdict != :fits) {
          await on.skip(fits)
          return
        }
      }

      toasts.show("Your own work is saved.", kind: :success)
      router.return_to("/schedule")
    }
  >
    <div class="stack">
      <EntryFields draft={edit @draft}/>
      <Field label="Repeat weekly until (optional)" name="until" type="date" value={edit @until}/>
    </div>
    <EntryPreview draft={edit @draft} until={@until}/>
    <div class="row">
      <button class="primary">"Save"</button>
      <button type="button" on.click={router.return_to("/schedule")}>"Cancel"</button>
    </div>
  </form>
}

view SeriesSaved(fits: [Fit]) {
  live skipped = fits.filter(fit => fit.verdict != :fits)

  <div class="card stack narrow-column">
    <h1>"{fits.size - @skipped.size} of {fits.size} dates saved"</h1>
    <p>
      {if @skipped.size == 1 { "This one was skipped:" } else { "These were skipped:" }}
    </p>
    <FitList fits={@skipped}/>
    <button class="primary" autofocus on.click={router.return_to("/schedule")}>
      "Back to your schedule"
    </button>
  </div>
}
