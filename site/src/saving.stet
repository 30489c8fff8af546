// For the forms that stay open, and can be edited while they're being saved. A form that waits for
// its save holds back the keys, and loses some. So each of these saves in an action, like this:
//
//   on.submit={
//     saving.refuse_if_running(save.running)
//     save(saving.read_settings(form))
//   }
import calls { Edit }
import ../../src/account { UserName }
import ../../src/figures { Sheet }
import ../../src/groups { Settings }

// The action would drop a second press without a word.
pub fn refuse_if_running(is_running: Bool) {
  if is_running {
    fail calls.invalid("That wasn't saved, since your last save was still on its way.")
  }
}

// A form also waits for an action that's passed `form` itself, so these read it first. There's one
// for each form, since `form` can't be passed to a generic function.
pub fn read_name(take change: Edit<UserName>) -> Edit<UserName> { change }

pub fn read_settings(take change: Edit<Settings>) -> Edit<Settings> { change }

// The flag is true if the button that was pressed is the one named `to_all`.
pub fn read_figures(take change: Edit<Sheet>, to_all: Bool?) -> (Edit<Sheet>, Bool) {
  (change, to_all == true)
}
