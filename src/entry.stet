// An entry of a performer's own work, such as a stream or practice, as it's saved.
import time { Date, DayNumber }
import ../share/scoring { Extra, Hours, Kind, Points }
import ./job { Title }

// All that a performer writes in an entry.
pub data EntryTerms { title: Title, date: Date, kind: Kind, hours: Hours, extra: Extra }

pub fn EntryTerms.points(self) -> Points { scoring.points(@kind, @hours, @extra) }

// `points` is saved so that a change to the rates can't alter a day's total. The entries that were
// added by one weekly repeat share a `series_id`, even once they're changed.
pub data Entry { terms: EntryTerms, points: Points, series_id: Text? = none }

pub fn Entry.day(self) -> DayNumber { @terms.date.day_number() }

// The rules and the mutations both go by `day` and `points`, so they'd share a mistake in either.
pub proof fn follows_its_terms(entry: Entry) {
  claim Date.from_day_number(entry.day()) == entry.terms.date
  claim entry.terms.points() == entry.terms.kind.rate * entry.terms.hours + entry.terms.extra
}
