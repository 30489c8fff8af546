// The rules about how a group may change, which `State.rules` holds every change to. They don't
// call the code that makes or permits changes, so that one slip can't fool both.
import ./group { Group }

// One group's part in a change. `before` is none for a new group, and `after` for one that's gone.
pub data Change { user_id: Text, before: Group?, after: Group? }

// This covers joining too, since a newcomer's entry differs from the one that they didn't have.
pub fn Change.edits_only_own_entry(self) -> Bool {
  after = @after else return true
  after.members.all((id, member) => {
    id == @user_id or (@before is some(before) and before.members.get(id) == member)
  })
}

pub fn Change.removes_fairly(self) -> Bool {
  before = @before else return true
  @user_id == before.captain_id or before.members.all((id, _) => {
    id == @user_id or (@after is some(after) and after.members.has(id))
  })
}

pub fn Change.leaves_captains_things(self) -> Bool {
  before = @before else return true
  after = @after else return true
  @user_id == before.captain_id
    or (after.name == before.name
      and after.invite_code == before.invite_code
      and after.captain_id == before.captain_id)
}

pub fn Change.is_by_outsider(self) -> Bool {
  @before is some(before) and not before.members.has(@user_id)
}

// Whether the group now has a refusal that it didn't have.
pub fn Change.answers_request(self) -> Bool {
  stage = @after?.request?.stage else return false
  stage is :declined(_) and @before?.request?.stage != stage
}
