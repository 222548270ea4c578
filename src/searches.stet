// The limit on what a caller may search, filter or sort by.
import calls

// That's the longest brief, so that one that's pasted by mistake just finds nothing.
const max_bytes = 8_000

pub fn check_is_short(text: Str) {
  if text.size > max_bytes { fail calls.invalid("That search is too long.") }
}
