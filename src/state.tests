// These tests break each rule in `State.rules` on purpose. The mutations never do, so nothing else
// would notice if a rule were weakened or removed.
import ./group { Member }
import ./request { Refusal, Request, Stage }

fn sample_state() -> State {
  var sample = State {}
  sample.servers.insert("london", GameServer { name: "London" })
  sample.groups.insert("owls", owls())
  sample
}

// Ann is the captain, and Bo has asked for a move.
fn owls() -> Group {
  var members = Map<Text, Member>()
  members["ann"] = Member { place: "Leeds" }
  members["bo"] = Member { place: "Boston" }
  request = Request { id: "1", asker_id: "bo", complaint: "I lag.", asked_at: Moment.epoch() }
  Group {
    name: "Owls",
    captain_id: "ann",
    home_id: "london",
    invite_code: "code",
    members,
    request,
  }
}

fn may_edit_group(user_id: Str, role: Role = :player, make_edit: fn(edit Group)) -> Bool {
  is_allowed(user_id, role, db => _ = db.groups.update("owls", make_edit))
}

// Returns whether the rules let `user_id` make this edit.
fn is_allowed(user_id: Str, role: Role = :player, make_edit: fn(edit State)) -> Bool {
  before = sample_state()
  var after = copy before, tx = saved_state.fake_tx(user_id, Moment.epoch(), role.rank())
  make_edit(edit after)
  saved_state.run_rules(before, after, edit tx)
  tx.broken_rule is none
}

test "only an engineer can set someone else's name" {
  expect is_allowed("ann", db => db.names.put("ann", "Ann"))
  expect not is_allowed("bo", db => db.names.put("ann", "Ann"))
  expect is_allowed("eve", :engineer, db => db.names.put("ann", "Ann"))
}

test "only engineers change servers, and none is removed" {
  (id, renamed) = (each("london", "new"), GameServer { name: "Slough" })
  expect is_allowed("eve", :engineer, db => db.servers.put(id, renamed))
  expect not is_allowed("ann", db => db.servers.put(id, renamed))
  expect not is_allowed("eve", :engineer, db => db.servers.remove("london"))
}

test "only engineers write capacity notes" {
  note = Private("engineers", Capacity { headroom: :full })
  expect is_allowed("eve", :engineer, db => db.capacities.put("london", note))
  expect not is_allowed("ann", db => db.capacities.put("london", note))
}

test "only I can enter my figures or put me in a group" {
  expect may_edit_group("bo", owls => owls.members["bo"].delays["london"] = 80)
  expect not may_edit_group(
    each("ann", "eve"),
    :admin,
    owls => owls.members["bo"].delays["london"] = 80,
  )
  expect may_edit_group("cy", owls => owls.members["cy"] = Member { place: "Cairo" })
  expect not may_edit_group("ann", owls => owls.members["cy"] = Member { place: "Cairo" })
  expect not is_allowed("ann", db => db.groups.put("copy", Group { ..owls(), invite_code: "new" }))
}

test "only the captain removes someone else" {
  expect may_edit_group(each("ann", "bo"), owls => owls.members.swap_remove("bo"))
  expect not may_edit_group(each("bo", "eve"), :admin, owls => owls.members.swap_remove("ann"))
  expect not is_allowed("bo", db => db.groups.remove("owls"))
}

test "only the captain changes a group's name, link or captain" {
  user_id = each("ann", "bo")
  expect may_edit_group(user_id, owls => owls.name = "Larks") == (user_id == "ann")
  expect may_edit_group(user_id, owls => owls.invite_code = "new") == (user_id == "ann")
  expect may_edit_group(user_id, owls => owls.captain_id = "bo") == (user_id == "ann")
}

test "only an engineer outside the group answers its request" {
  declined: Stage = :declined(Refusal { engineer_id: "eve", reason: "No." })
  expect may_edit_group("eve", :engineer, owls => owls.set_stage(declined))
  expect not may_edit_group("ann", :engineer, owls => owls.set_stage(declined))
  expect not may_edit_group(each("ann", "mal"), owls => owls.set_stage(declined))
}
