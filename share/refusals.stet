// A refusal that either the server or the page may be the first to make.
import calls { CallError }

pub fn proposals_changed() -> CallError {
  message = "Your proposals have changed, so none was accepted. Look them over, and try again."
  calls.invalid(message).with_code("changed_elsewhere")
}
