// The rules about how a group may change, which `State.rules` holds every change to. They don't
// call the code that makes or permits changes, so that one slip can't fool both.
import ./group { Group }

// One group's part in a change. `before` is none for a new group, and `after` for one that's gone.
pub data Change { user_id: Text, before: Group?, after: Group? }

// This covers joining too, since a newcomer's entry differs from the one that they didn't have.
pub fn Change.edits_only_own_entry(self) -> Bool {
  after = @after else return true
  after.members.all((id, member) => {
    id == @user_id or (@before is some(before) and before.members.get(id) == member)
  })
}
