// For the forms that hand their save to an action, so that they can be edited meanwhile.
import calls

// Call this in `on.submit`, before the action, which would drop a second press without a word.
pub fn refuse_if_running(is_running: Bool) {
  if is_running {
    fail calls.invalid("That wasn't saved, since your last save was still on its way.")
  }
}
