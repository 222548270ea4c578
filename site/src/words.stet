// How dates and figures are written.
import locale
import time { Date }

// As in "Thu, Mar 4".
pub fn day(date: Date) -> Text {
  "{locale.date(date, :short_weekday)}, {locale.date(date, :month_and_day)}"
}

// As in "Thu, Mar 4, 2027".
pub fn full_day(date: Date) -> Text { "{locale.date(date, :short_weekday)}, {locale.date(date)}" }

// As in "Thu 4", where the month is plain from what's around it.
pub fn short_day(date: Date) -> Text { "{locale.date(date, :short_weekday)} {date.day}" }

pub fn date_range(first: Date, last: Date) -> Text {
  "{locale.date(first, :month_and_day)} – {locale.date(last)}"
}

pub fn points(count: Int) -> Text { count.with_noun("point", "points") }

// `part` as a percentage of `whole`, for the length of a bar.
pub fn percent(part: Int, whole: Int) -> Int { min(100, part * 100 / max(1, whole)) }
