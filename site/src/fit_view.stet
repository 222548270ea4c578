// Shows whether a job fits: in words, and as the five days and three stretches around it.
import icons { Icon }
import ../../src/fit { Fit, NearbyDay, Stretch }
import ./words

// `fit` is none while it's awaited. `leeway` says why the work may be saved even if it doesn't fit.
// `children` are any buttons to offer beside the words.
pub view FitSummary(fit: read Fit?, leeway: Text? = none, children: view()) {
  <div class="verdict" class.fits={fit?.verdict == :fits} class.awaited={fit is none}>
    if fit?.verdict is some(verdict) {
      <Icon name={if verdict == :fits { icons.circle_check } else { icons.triangle_alert }}/>
    }
    <p role="status">
      if fit is some(known) {
        <b>{headline(known)}</b>
        if known.verdict != :fits { <span>{leeway else way_out(known)}</span> }
      } else {
        <b>"Checking whether it fits…"</b>
      }
    </p>
    children()
  </div>
}

// Several dates, each with its verdict.
pub view FitList(fits: [Fit]) {
  <ul class="fit-list">
    for fit in fits key fit.date {
      <li class.fits={fit.verdict == :fits}>
        <b>{words.full_day(fit.date)}</b>
        <span>
          {if fit.verdict == :day_off { "It's a day off." } else { headline(fit) }}
        </span>
      </li>
    }
  </ul>
}

fn headline(fit: Fit) -> Text {
  fullest = fit.stretches.max_by(stretch => stretch.total) else panic("there are three")
  match fit.verdict {
    :day_off => "{words.day(fit.date)} is a day off."
    :overloads => "Overloads {days_of(fullest)} by {words.points(fullest.total - fit.limit)}."
    :fits if fullest.total == fit.limit => "Fits, and reaches the limit."
    :fits => "Fits, with {words.points(fit.limit - fullest.total)} to spare."
  }
}

fn way_out(fit: Fit) -> Text {
  if fit.nearest is some(date) { return "The nearest date that fits is {words.day(date)}." }
  if fit.points > fit.limit {
    return "At {words.points(fit.points)}, it's over the limit of {fit.limit} by itself."
  }

  "No date in the next year has room for it."
}

fn days_of(stretch: Stretch) -> Text {
  "{words.short_day(stretch.first)} – {words.short_day(stretch.last)}"
}

pub view FitDiagram(fit: Fit) {
  live tallest = max(fit.limit, fit.stretches.map(stretch => stretch.total).max() else 0)

  <div class="fit-diagram" role="group" aria-label="The days around {words.day(fit.date)}">
    for day in fit.days key day.date {
      <DayColumn
        day={day}
        added={if day.date == fit.date { fit.points } else { 0 }}
        tallest={@tallest}
      />
    }
    for i, stretch in fit.stretches key i {
      <p
        class="stretch"
        class.over={stretch.total > fit.limit}
        style.grid-column="{i + 1} / span 3"
      >
        <span>{days_of(stretch)}</span>
        <b>"{stretch.total} of {fit.limit}"</b>
      </p>
    }
  </div>
}

view DayColumn(day: NearbyDay, added: Int, tallest: Int) {
  <div class="fit-day" class.chosen={added > 0} class.off={day.is_off}>
    <b>
      if added > 0 and day.load > 0 {
        "{day.load} + {added}"
      } else if added > 0 {
        "+{added}"
      } else if day.is_off {
        "Off"
      } else {
        "{day.load}"
      }
    </b>
    <div class="bars">
      <i class="added" style.height="{words.percent(added, tallest)}%"></i>
      <i style.height="{words.percent(day.load, tallest)}%"></i>
    </div>
    <small>{words.short_day(day.date)}</small>
  </div>
}
