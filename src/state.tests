// These tests break each rule in `State.rules` on purpose. The mutations never do, so nothing else
// would notice if a rule were weakened or removed.
import ./group { Member }
import ./request { Offer, Refusal, Request, Stage }

// Ann is the captain, and Bo has asked for a move. Dallas would slow Ann down, and nobody has a
// figure for Tokyo.
fn owls(stage: Stage = :waiting) -> Group {
  var members = Map<Text, Member>()
  members["ann"] = Member {
    place: "Leeds",
    delays: Map.of_pairs([("london", 15), ("dallas", 120)]),
  }

  members["bo"] = Member { place: "Boston", delays: Map.of_pairs([("london", 90), ("dallas", 50)]) }
  request = Request {
    id: "1",
    asker_id: "bo",
    complaint: "I lag.",
    asked_at: Moment.epoch(),
    stage,
  }

  Group {
    name: "Owls",
    captain_id: "ann",
    home_id: "london",
    invite_code: "code",
    members,
    request,
  }
}

fn offered(server_id: Str, agreed: [Text] = [], id: Str = "2") -> Stage {
  :offered(Offer { id, server_id, engineer_id: "eve", remark: "", agreed: Set.of(agreed) })
}

fn sample_state(stage: Stage) -> State {
  var sample = State {}
  sample.servers.insert("london", GameServer { name: "London" })
  sample.servers.insert("dallas", GameServer { name: "Dallas" })
  sample.servers.insert("tokyo", GameServer { name: "Tokyo" })
  sample.groups.insert("owls", owls(stage))
  sample.history.insert(("owls", "1"), entry_by("ann"))
  sample
}

fn entry_by(author_id: Str) -> Entry { Entry { at: Moment.epoch(), author_id, event: :joined } }

// Returns whether the rules let `user_id` make this edit, while the Owls' request is at `stage`.
fn is_allowed(
  user_id: Str,
  role: Role = :player,
  stage: Stage = :waiting,
  make_edit: fn(edit State),
) -> Bool {
  before = sample_state(stage)
  var after = copy before, tx = saved_state.fake_tx(user_id, Moment.epoch(), role.rank())
  make_edit(edit after)
  saved_state.run_rules(before, after, edit tx)
  tx.broken_rule is none
}

fn may_edit_group(
  user_id: Str,
  role: Role = :player,
  stage: Stage = :waiting,
  make_edit: fn(edit Group),
) -> Bool {
  is_allowed(user_id, role, stage, db => _ = db.groups.update("owls", make_edit))
}

test "only an engineer can set someone else's name" {
  expect is_allowed("ann", db => db.names.put("ann", "Ann"))
  expect not is_allowed("bo", db => db.names.put("ann", "Ann"))
  expect is_allowed("eve", :engineer, db => db.names.put("ann", "Ann"))
}

test "only engineers change servers, and none is removed" {
  (id, renamed) = (each("london", "new"), GameServer { name: "Slough" })
  expect is_allowed("eve", :engineer, db => db.servers.put(id, renamed))
  expect not is_allowed("ann", db => db.servers.put(id, renamed))
  expect not is_allowed("eve", :engineer, db => db.servers.remove("london"))
}

test "only engineers write capacity notes" {
  note = Private("engineers", Capacity { headroom: :full })
  expect is_allowed("eve", :engineer, db => db.capacities.put("london", note))
  expect not is_allowed("ann", db => db.capacities.put("london", note))
}

test "only its members change a group, apart from an engineer's answer" {
  expect may_edit_group("bo", owls => owls.set_stage(:withdrawn))
  expect not may_edit_group(
    "mal",
    each(Role.player, Role.admin),
    owls => owls.set_stage(:withdrawn),
  )
}

test "only I can enter my figures or put me in a group" {
  expect may_edit_group("bo", owls => owls.members["bo"].delays["london"] = 80)
  expect not may_edit_group(
    each("ann", "eve"),
    :admin,
    owls => owls.members["bo"].delays["london"] = 80,
  )
  expect may_edit_group("cy", owls => owls.members["cy"] = Member { place: "Cairo" })
  expect not may_edit_group("ann", owls => owls.members["cy"] = Member { place: "Cairo" })
  expect not is_allowed("ann", db => db.groups.put("copy", Group { ..owls(), invite_code: "new" }))
}

test "only the captain removes someone else, and not during an offer" {
  expect not may_edit_group("ann", stage: offered("dallas"), owls => owls.members.swap_remove("bo"))
  expect may_edit_group(each("ann", "bo"), owls => owls.members.swap_remove("bo"))
  expect not may_edit_group(each("bo", "eve"), :admin, owls => owls.members.swap_remove("ann"))
  expect not is_allowed("bo", db => db.groups.remove("owls"))
}

test "only the captain changes a group's name, link or captain" {
  user_id = each("ann", "bo")
  expect may_edit_group(user_id, owls => owls.name = "Larks") == (user_id == "ann")
  expect may_edit_group(user_id, owls => owls.invite_code = "new") == (user_id == "ann")
  expect may_edit_group(user_id, owls => owls.captain_id = "bo") == (user_id == "ann")
}

test "only an engineer outside the group answers its request" {
  answer = each(offered("dallas"), Stage.declined(Refusal { engineer_id: "eve", reason: "No." }))
  expect may_edit_group("eve", :engineer, owls => owls.set_stage(answer))
  expect not may_edit_group("ann", :engineer, owls => owls.set_stage(answer))
  expect not may_edit_group(each("ann", "mal"), owls => owls.set_stage(answer))
}

test "only a ranked server is offered" {
  expect not may_edit_group(
    "eve",
    :engineer,
    each(Stage.waiting, offered("dallas")),
    owls => owls.set_stage(offered("tokyo")),
  )
}

test "nobody can agree to a move for me" {
  (open, agreed) = (offered("dallas"), offered("dallas", ["ann"]))
  expect may_edit_group("ann", stage: open, owls => owls.set_stage(agreed))
  expect not may_edit_group(each("bo", "eve"), :admin, open, owls => owls.set_stage(agreed))

  next_offer = each(offered("dallas", ["ann"], id: "3"), offered("london", ["ann"]))
  expect not may_edit_group("eve", :engineer, agreed, owls => owls.set_stage(next_offer))
}

test "every agreement lapses when a figure or a member changes" {
  (open, agreed, user_id) = (offered("dallas"), offered("dallas", ["ann"]), each("bo", "cy"))
  for stage in [copy open, copy agreed] {
    expect may_edit_group(user_id, stage: stage, owls => owls.members[user_id] = Member {
      place: "Oslo",
    }) == (stage == open)

    expect may_edit_group("bo", stage: stage, owls => owls.members["bo"].delays["tokyo"] = 9)
      == (stage == open)
    expect may_edit_group("bo", stage: stage, owls => owls.members.swap_remove("bo"))
      == (stage == open)
  }
}

test "nobody is slowed down without agreeing" {
  agreed = offered("dallas", ["ann"])
  expect may_edit_group("bo", stage: agreed, owls => owls.home_id = "dallas")
  expect not may_edit_group("eve", :admin, agreed, owls => owls.home_id = "dallas")
  expect not may_edit_group("bo", stage: agreed, owls => {
    owls.home_id = "dallas"
    owls.update_member("bo", Member { place: "Boston" })
  })

  unagreed = each(
    Stage.waiting,
    offered("dallas"),
    offered("dallas", ["bo"]),
    offered("tokyo", ["ann", "bo"]),
  )
  expect not may_edit_group("ann", stage: unagreed, owls => owls.home_id = each("dallas", "tokyo"))

  // Forgetting the request would let the captain "correct" the server.
  expect not may_edit_group("ann", owls => owls.request = none)
}

test "history is never rewritten, or written in another's name" {
  expect is_allowed("bo", db => db.history.put(("owls", "2"), entry_by("bo")))
  expect not is_allowed("bo", db => db.history.put(("owls", "2"), entry_by("ann")))
  expect not is_allowed("bo", db => db.history.put(("owls", "1"), entry_by("bo")))
  expect not is_allowed("ann", db => db.history.remove(("owls", "1")))
}
