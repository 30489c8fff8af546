// These tests break each rule in `State.rules` on purpose. The mutations never do, so nothing else
// would notice if a rule were weakened or removed. Each names the rule that it expects to break,
// since a bad change often breaks a second one, which would hide the loss of the first.
import ./event { Event }
import ./group { Correction, Delay, Member }
import ./request { Acceptance, FailedMove, Offer, Refusal, Remark, Request, Stage, Start }

// Ann is the captain, and Bo has asked for a move. Dallas would slow Ann down, only Bo has a
// figure for Lisbon, and nobody has one for Tokyo. Paris has been retired.
fn owls(stage: Stage = :waiting) -> Group {
  var members = Map<Text, Member>()
  members["ann"] = Member {
    place: "Leeds",
    delays: Map.of_pairs([("london", 15), ("dallas", 120), ("paris", 30)]),
  }

  members["bo"] = Member {
    place: "Boston",
    delays: Map.of_pairs([("london", 90), ("dallas", 50), ("lisbon", 60), ("paris", 80)]),
  }

  Group {
    name: "Owls",
    captain_id: "ann",
    home_id: "london",
    invite_code: "code",
    members,
    request: asked_by("bo", stage),
  }
}

fn asked_by(asker_id: Str, stage: Stage = :waiting) -> Request {
  Request { id: "1", asker_id, complaint: "I lag.", asked_at: Moment.epoch(), stage }
}

fn offered(
  server_id: Str,
  agreed: [Text] = [],
  id: Str = "2",
  by: Str = "eve",
  remark: Remark = "",
  round: Int = 0,
) -> Stage {
  :offered(Offer { id, server_id, engineer_id: by, remark, agreed: Set.of(agreed), round })
}

// The offer, once Bo has accepted it.
fn accepted(
  open: Stage = offered("dallas", ["ann"]),
  by: Str = "bo",
  at: Moment = Moment.epoch(),
) -> Stage {
  :offered(offer) = open else never
  :offered(Offer { ..offer, acceptance: Acceptance { member_id: by, at } })
}

// The offer, once Bo has accepted it and an engineer has started the move.
fn started(
  open: Stage = offered("dallas", ["ann"]),
  by: Str = "eve",
  at: Moment = Moment.epoch(),
) -> Stage {
  :offered(offer) = open else never
  start = Start { engineer_id: by, at }
  :offered(Offer { ..offer, acceptance: Acceptance { member_id: "bo", at: Moment.epoch(), start } })
}

fn failed(server_id: Str = "dallas", by: Str = "eve") -> Stage {
  :failed(FailedMove { engineer_id: by, server_id, reason: "It timed out." })
}

fn declined(by: Str = "eve") -> Stage { :declined(Refusal { engineer_id: by, reason: "No." }) }

pub fn empty() -> State { State {} }

// The Larks are the same two players, and have never asked for a move.
fn sample_state(group: Group) -> State {
  var sample = State {}
  sample.servers.insert("london", GameServer { name: "London" })
  sample.servers.insert("dallas", GameServer { name: "Dallas" })
  sample.servers.insert("lisbon", GameServer { name: "Lisbon" })
  sample.servers.insert("paris", GameServer { name: "Paris", is_retired: true })
  sample.servers.insert("tokyo", GameServer { name: "Tokyo" })
  sample.groups.insert("owls", group)
  sample.groups.insert("larks", Group { ..owls(), invite_code: "larks", request: none })
  sample.history.insert(("owls", "1"), entry_by("ann"))
  sample
}

fn entry_by(author_id: Str, event: Event = :said("Hello")) -> Entry {
  Entry { at: Moment.epoch(), author_id, event }
}

const allowed = "allowed"

// Returns the first rule that this edit would break, if `user_id` made it while the Owls' request
// is at `stage`, or else `allowed`. `from` is a group to put in their place.
fn verdict(
  user_id: Str,
  role: Role = :player,
  stage: Stage = :waiting,
  from: Group? = none,
  make_edit: fn(edit State),
) -> Text {
  before = sample_state(from else owls(stage))
  var after = copy before, tx = saved_state.fake_tx(user_id, Moment.epoch(), role.rank())
  make_edit(edit after)
  saved_state.run_rules(before, after, edit tx)
  tx.broken_rule?.text() else allowed
}

// Edits the Owls, and adds `event` to their history. By default that's one which is true.
fn on_group(
  user_id: Str,
  role: Role = :player,
  stage: Stage = :waiting,
  from: Group? = none,
  event: Event? = none,
  make_edit: fn(edit Group),
) -> Text {
  verdict(user_id, role, stage, from, db => {
    was_member = db.groups.get("owls")?.members.has(user_id) == true
    _ = db.groups.update("owls", make_edit)
    is_member = db.groups.get("owls")?.members.has(user_id) == true
    db.history.insert(
      ("owls", "2"),
      entry_by(user_id, event else true_event(was_member, is_member)),
    )
  })
}

table true_event(was_member: Bool, is_member: Bool) -> Event {
  _     | true  => :said("Hello")
  true  | false => :left
  false | false => :replied("Hello")
}

test "only an engineer can set someone else's name" {
  rule = "only an engineer can set someone else's name"
  expect verdict("ann", db => db.names.put("ann", "Ann")) == allowed
  expect verdict("bo", db => db.names.put("ann", "Ann")) == rule
  expect verdict("eve", :engineer, db => db.names.put("ann", "Ann")) == allowed
}

test "only my own saves change my receipts" {
  rule = "only my own saves change my receipts"
  expect verdict("ann", db => db.receipts.put("ann", [])) == allowed
  expect verdict("eve", :engineer, db => db.receipts.put("ann", [])) == rule
}

test "only engineers change servers, and none is removed" {
  rule = "only engineers change servers, and none is removed"
  (id, renamed) = (each("london", "new"), GameServer { name: "Slough" })
  expect verdict("eve", :engineer, db => db.servers.put(id, renamed)) == allowed
  expect verdict("ann", db => db.servers.put(id, renamed)) == rule
  expect verdict("eve", :engineer, db => db.servers.remove("london")) == rule
}

test "a server isn't retired during a move to it" {
  (stage, id, expected) = each(
    (started(), "dallas", "a server isn't retired during a move to it"),
    (started(), "london", allowed),
    (accepted(), "dallas", allowed),
  )
  retired = GameServer { name: "Gone", is_retired: true }
  expect verdict("eve", :engineer, stage, db => db.servers.put(id, retired)) == expected
}

test "only engineers write capacity notes" {
  rule = "only engineers write capacity notes"
  note = Private("engineers", Capacity { headroom: :full })
  expect verdict("eve", :engineer, db => db.capacities.put("london", note)) == allowed
  expect verdict("ann", db => db.capacities.put("london", note)) == rule
}

test "only its members change a group, apart from an engineer's steps" {
  rule = "only its members change a group, apart from an engineer's steps"
  expect on_group("bo", owls => owls.set_stage(:withdrawn)) == allowed
  expect on_group("mal", each(Role.player, Role.admin), owls => owls.set_stage(:withdrawn)) == rule
  expect on_group("eve", :admin, owls => owls.members["bo"].delays["london"] = 80) == rule
  expect on_group("eve", :admin, owls => owls.members.swap_remove("ann")) == rule
  expect on_group("mal", owls => owls.set_stage(each(offered("dallas"), declined()))) == rule
  expect verdict("mal", db => db.groups.put("copy", Group { ..owls(), invite_code: "new" })) == rule
}

test "an engineer's answer changes nothing else" {
  rule = "only its members change a group, apart from an engineer's steps"
  expect on_group("eve", :engineer, offered("dallas", ["ann"]), owls => {
    owls.set_stage(offered("dallas"))
  }) == rule

  expect on_group("eve", :engineer, owls => {
    owls.set_stage(each(offered("dallas"), declined()))
    match each(0..3) {
      0 => owls.home_id = "tokyo"
      1 => owls.name = "Larks"
      else => if edit owls.request is some(latest) { latest.complaint = "It's fine." }
    }
  }) == rule
}

test "only I can enter my figures or put me in a group" {
  rule = "only I can enter my figures or put me in a group"
  expect on_group("bo", owls => owls.members["bo"].delays["london"] = 80) == allowed
  expect on_group("ann", :admin, owls => owls.members["bo"].delays["london"] = 80) == rule
  expect on_group("cy", owls => owls.members["cy"] = Member { place: "Cairo" }) == allowed
  expect on_group("ann", owls => owls.members["cy"] = Member { place: "Cairo" }) == rule
  expect verdict("ann", db => db.groups.put("copy", Group { ..owls(), invite_code: "new" })) == rule
}

test "only the captain removes someone else, and not during an offer" {
  rule = "only the captain removes someone else, and not during an offer"
  expect on_group("ann", stage: offered("dallas"), owls => owls.members.swap_remove("bo")) == rule
  expect on_group(each("ann", "bo"), owls => owls.members.swap_remove("bo")) == allowed
  expect on_group("bo", :admin, owls => owls.members.swap_remove("ann")) == rule
  expect verdict("bo", db => db.groups.remove("owls")) == rule
}

test "only the captain changes a group's name, link or captain" {
  (user_id, expected) =
    each(("ann", allowed), ("bo", "only the captain changes a group's name, link or captain"))
  expect on_group(user_id, owls => owls.name = "Larks") == expected
  expect on_group(user_id, owls => owls.invite_code = "new") == expected
  expect on_group(user_id, owls => owls.captain_id = "bo") == expected
}

test "a group's captain is one of its members" {
  rule = "a group's captain is one of its members"
  expect on_group("ann", owls => owls.captain_id = "mal") == rule
  expect on_group("ann", owls => owls.members.retain((id, _) => id != "ann")) == rule
  expect on_group("ann", owls => owls.remove_member("ann")) == allowed
  expect on_group("ann", owls => owls.members.retain((_, _) => false)) == rule

  var wrens = Group { ..owls(), invite_code: "wrens", request: none }
  wrens.members.swap_remove("ann")
  expect verdict("bo", db => db.groups.put("wrens", wrens)) == rule
}

test "an open request is never rewritten" {
  (rule, stage) = ("an open request is never rewritten", each(Stage.waiting, offered("dallas")))
  asked = asked_by("bo", stage)
  rewritten = each(
    Request { ..asked, id: "9" },
    Request { ..asked, asker_id: "ann" },
    Request { ..asked, complaint: "It's fine." },
    Request { ..asked, asked_at: Moment.epoch() - 1h },
  )
  expect on_group(each("ann", "bo"), stage: stage, owls => owls.request = rewritten) == rule

  // Forgetting the request would let the captain "correct" the server.
  expect on_group("ann", stage: stage, owls => owls.request = none) == rule
}

test "a closed request stays closed" {
  rule = "a closed request stays closed, and a new one is its asker's own"
  closed = each(Stage.withdrawn, declined(by: "gus"), Stage.moved("tokyo", "london"))
  for answer in [offered("dallas"), declined()] {
    expect on_group("eve", :engineer, closed, owls => owls.set_stage(answer)) == rule
  }

  expect on_group("ann", stage: closed, owls => owls.set_stage(:waiting)) == rule
  expect on_group("bo", stage: closed, owls => owls.set_stage(:moved("dallas", "london"))) == rule
  expect on_group("ann", stage: closed, owls => owls.request = none) == rule
}

test "a new request is its asker's own, and joins the end of the queue" {
  rule = "a closed request stays closed, and a new one is its asker's own"
  (group, asked) = (each(owls(:withdrawn), Group { ..owls(), request: none }), asked_by("ann"))
  expect on_group("ann", from: group, owls => owls.request = asked) == allowed
  expect on_group("bo", from: group, owls => owls.request = asked) == rule

  backdated = Request { ..asked, asked_at: Moment.epoch() - 1h }
  expect on_group("ann", from: group, owls => owls.request = backdated) == rule
}

test "only the captain, or whoever asked, withdraws a request" {
  rule = "only the captain, or whoever asked, withdraws a request"
  stage = each(Stage.waiting, offered("dallas"))
  expect on_group(each("ann", "bo"), stage: stage, owls => owls.set_stage(:withdrawn)) == allowed

  anns = Group { ..owls(), request: asked_by("ann", stage) }
  expect on_group("bo", :admin, from: anns, owls => owls.set_stage(:withdrawn)) == rule
}

test "only the captain, or someone whom it slows, turns an offer down" {
  rule = "only the captain, or someone whom it slows, turns an offer down"

  // Bo's delay on London is 90 ms.
  (on_dallas, expected) = each((89, rule), (90, rule), (91, allowed), (0, rule))
  var group = owls(offered("dallas"))
  group.members["ann"].delays["dallas"] = 10
  group.members["bo"].delays.swap_remove("dallas")
  if Delay.of(on_dallas) is some(delay) { group.members["bo"].delays["dallas"] = delay }

  expect on_group("bo", from: group, owls => owls.set_stage(:waiting)) == expected
  expect on_group("ann", from: group, owls => owls.set_stage(:waiting)) == allowed
}

test "only an engineer outside the group answers, in their own name" {
  rule = "only an engineer outside the group answers, in their own name"
  expect on_group("eve", :engineer, owls => owls.set_stage(each(offered("dallas"), declined())))
    == allowed

  (user_id, role, name) =
    each(("ann", Role.player, "ann"), ("ann", Role.engineer, "ann"), ("gus", Role.engineer, "eve"))
  answer = each(offered("dallas", by: name), declined(by: name))
  expect on_group(user_id, role, owls => owls.set_stage(answer)) == rule
}

test "an offer is never rewritten" {
  (open, rule) = (offered("dallas"), "an offer is never rewritten")
  rewritten =
    each(offered("tokyo"), offered("dallas", by: "gus"), offered("dallas", remark: "Last chance."))
  expect on_group(each("ann", "bo"), stage: open, owls => owls.set_stage(rewritten)) == rule

  replacement = offered("dallas", id: "3", by: "gus", remark: "Last chance.")
  expect on_group("gus", :engineer, open, owls => owls.set_stage(replacement)) == allowed
}

test "an offer is of another server, and both are ranked" {
  rule = "an offer is of another server, and both are ranked"
  (earlier, server_id) = (each(Stage.waiting, offered("dallas")), each("london", "tokyo", "lisbon"))
  expect on_group("eve", :engineer, earlier, owls => owls.set_stage(offered(server_id, id: "3")))
    == rule

  on_lisbon = Group { ..owls(), home_id: "lisbon" }
  expect on_group("eve", :engineer, from: on_lisbon, owls => owls.set_stage(offered("dallas")))
    == rule
}

test "nobody can agree to a move for me" {
  rule = "nobody can agree to a move for me"
  (open, agreed) = (offered("dallas"), offered("dallas", ["ann"]))
  expect on_group("ann", stage: open, owls => owls.set_stage(agreed)) == allowed
  expect on_group("bo", :admin, open, owls => owls.set_stage(agreed)) == rule
  expect on_group("eve", :admin, open, owls => owls.set_stage(agreed)) != allowed

  next_offer = offered("dallas", ["ann"], id: "3")
  expect on_group("eve", :engineer, agreed, owls => owls.set_stage(next_offer)) == rule
  expect on_group("eve", :engineer, agreed, owls => owls.set_stage(offered("london", ["ann"])))
    != allowed
}

test "nobody can take back my agreement for me" {
  (open, agreed) = (offered("dallas", round: 1), offered("dallas", ["ann"]))
  expect on_group("ann", stage: agreed, owls => owls.set_stage(open)) == allowed
  expect on_group("bo", stage: agreed, owls => owls.set_stage(open))
    == "nobody can take back my agreement for me"

  expect on_group("bo", stage: agreed, owls => {
    owls.members["bo"].delays["tokyo"] = 9
    owls.set_stage(open)
  }) == allowed
}

test "every agreement lapses when a figure or a member changes" {
  (agreed, expected) = each(
    (List<Text>(), allowed),
    (["ann"], "every agreement lapses when a figure or a member changes"),
  )
  expect on_new_figures(offered("dallas", agreed), offered("dallas", agreed, round: 1)) == expected
}

// Tries each way of changing the group's figures, while its request goes from `stage` to `next`.
fn on_new_figures(stage: Stage, next: Stage) -> Text {
  way = each(0..4)
  user_id = if way == 0 { "cy" } else { "bo" }
  on_group(user_id, stage: stage, owls => {
    owls.set_stage(next)
    match way {
      0 | 1 => owls.members[user_id] = Member { place: "Oslo" }
      2 => owls.members["bo"].delays["tokyo"] = 9
      else => _ = owls.members.swap_remove("bo")
    }
  })
}

test "a new round begins when a figure changes or an agreement ends" {
  rule = "a new round begins when a figure changes or an agreement ends"
  (round, expected) = each((4, rule), (5, rule), (6, allowed))
  (agreed, next) = (offered("dallas", ["ann"], round: 5), offered("dallas", round: round))
  expect on_group("ann", stage: agreed, owls => owls.set_stage(next)) == expected
  expect on_new_figures(offered("dallas", round: 5), next) == expected
  expect on_group("ann", stage: offered("dallas", round: 7), owls => owls.set_stage(next)) == rule
}

fn accept(edit group: Group) {
  group.set_stage(accepted())
  group.acceptances += 1
}

test "every acceptance is counted" {
  rule = "every acceptance is counted"
  expect on_group("bo", stage: offered("dallas", ["ann"]), owls => owls.set_stage(accepted()))
    == rule
  expect on_group("bo", from: Group { ..owls(), acceptances: 2 }, owls => owls.acceptances = 1)
    == rule
}

test "only a member accepts, in their own name" {
  (rule, agreed) = ("only a member accepts, in their own name", offered("dallas", ["ann"]))
  expect on_group("bo", stage: agreed, owls => accept(edit owls)) == allowed
  expect on_group("ann", :admin, agreed, owls => owls.set_stage(accepted())) == rule
  expect on_group("bo", stage: agreed, owls => owls.set_stage(accepted(at: Moment.epoch() - 1h)))
    == rule
  expect on_group("eve", :engineer, owls => owls.set_stage(accepted(offered("dallas"), by: "eve")))
    == rule
}

test "an acceptance lasts just as long as what was accepted" {
  rule = "an acceptance lasts just as long as what was accepted"
  (next_round, next_offer) = (offered("dallas", round: 1), offered("dallas", id: "3"))
  expect on_new_figures(accepted(), next_round) == allowed
  expect on_new_figures(accepted(), accepted(next_round)) == rule
  expect on_group("ann", stage: accepted(), owls => owls.set_stage(next_round)) == allowed
  expect on_group("ann", stage: accepted(), owls => owls.set_stage(accepted(next_round))) == rule
  expect on_group("eve", :engineer, accepted(), owls => owls.set_stage(next_offer)) == allowed
  expect on_group("eve", :engineer, accepted(), owls => owls.set_stage(accepted(next_offer)))
    == rule

  rewritten =
    each(offered("dallas", ["ann"]), accepted(by: "ann"), accepted(at: Moment.epoch() - 1h))
  expect on_group("ann", stage: accepted(), owls => owls.set_stage(rewritten)) == rule
}

test "an accepted move has every agreement that it needs" {
  open = each(offered("dallas"), offered("dallas", ["bo"]), offered("lisbon", ["ann", "bo"]))
  expect on_group("bo", stage: open, owls => owls.set_stage(accepted(open)))
    == "an accepted move has every agreement that it needs"
}

fn move_to(edit group: Group, server_id: Str) {
  group.set_stage(:moved(copy group.home_id, server_id))
  group.home_id = server_id
}

test "nobody is slowed down without agreeing" {
  rule = "nobody is slowed down without agreeing"
  expect on_group("eve", :engineer, started(), owls => move_to(edit owls, "dallas")) == allowed
  expect on_group("bo", stage: started(), owls => {
    move_to(edit owls, "dallas")
    owls.members["bo"] = Member { place: "Boston" }
  }) == rule

  unagreed = each(
    Stage.waiting,
    offered("dallas", ["ann"]),
    accepted(),
    started(offered("dallas")),
    started(offered("dallas", ["bo"])),
    started(offered("tokyo", ["ann", "bo"])),
  )
  expect on_group("eve", :engineer, unagreed, owls => move_to(edit owls, each("dallas", "tokyo")))
    == rule
}

test "a move starts only once it's accepted and agreed" {
  rule = "a move starts only once it's accepted and agreed"
  expect on_group("eve", :engineer, accepted(), owls => owls.set_stage(started())) == allowed

  misreported = each(started(by: "gus"), started(at: Moment.epoch() - 1h))
  expect on_group("eve", :engineer, accepted(), owls => owls.set_stage(misreported)) == rule
  expect on_group(
    "bo",
    :engineer,
    offered("dallas", ["ann"]),
    owls => owls.set_stage(started(by: "bo")),
  ) == "only a member accepts, in their own name"

  unagreed = each(offered("dallas"), offered("lisbon", ["ann", "bo"]))
  expect on_group("eve", :engineer, accepted(unagreed), owls => owls.set_stage(started(unagreed)))
    == rule
}

test "no move starts while someone whom it slows is disabled" {
  rule = "no move starts while someone whom it slows is disabled"
  (on_dallas, is_disabled, expected) =
    each((51, true, rule), (51, false, allowed), (50, true, allowed), (49, true, allowed))
  var tx = saved_state.fake_tx("eve", Moment.epoch(), Role.engineer.rank())
  cy = members.add_account(edit tx, "cy@example.com", members.no_password(), database).id
  if is_disabled {
    members.disable(edit tx, cy, members.allowed_by_app(), database)
  }

  agreed = offered("dallas", ["ann", cy])
  var group = owls(accepted(agreed))
  group.members[cy] = Member {
    place: "Lima",
    delays: Map.of_pairs([("london", 50), ("dallas", on_dallas)]),
  }

  before = sample_state(group)
  var after = copy before
  _ = after.groups.update("owls", owls => owls.set_stage(started(agreed)))
  after.history.insert(("owls", "2"), entry_by("eve", :started_move("dallas")))
  saved_state.run_rules(before, after, edit tx)
  broken: Text = tx.broken_rule?.text() else allowed
  expect broken == expected
}

test "a group is held still while it moves" {
  (rule, next_round) = ("a group is held still while it moves", offered("dallas", round: 1))
  expect on_new_figures(started(), next_round) == rule
  for stage in [copy next_round, Stage.waiting, Stage.withdrawn, accepted(), started(by: "gus")] {
    expect on_group("ann", stage: started(), owls => owls.set_stage(stage)) == rule
  }

  for stage in [offered("dallas", id: "3"), declined()] {
    expect on_group("eve", :engineer, started(), owls => owls.set_stage(stage)) == rule
  }

  var alone = owls(started())
  alone.members.swap_remove("bo")
  expect verdict("ann", from: alone, db => db.groups.remove("owls")) == rule

  expect on_group("ann", stage: started(), owls => {
    owls.name = "Larks"
    owls.members["ann"].place = "York"
  }) == allowed
}

test "only a move that's under way can fail" {
  rule = "only a move that's under way can fail"
  expect on_group("gus", :engineer, started(), owls => owls.set_stage(failed(by: "gus"))) == allowed
  expect on_group(
    "eve",
    :engineer,
    started(),
    owls => owls.set_stage(each(failed("tokyo"), failed(by: "gus"))),
  ) == rule

  unstarted = each(Stage.waiting, offered("dallas"), accepted(), failed())
  expect on_group("bo", stage: unstarted, owls => owls.set_stage(failed(by: "bo"))) == rule
}

test "a move that fails leaves the group where it was, with its request open" {
  expect on_group("eve", :engineer, started(), owls => {
    owls.set_stage(failed())
    owls.home_id = "dallas"
  }) == "a request ends as moved just when the group takes its offer"

  expect on_group("ann", stage: failed(), owls => correct_to(edit owls, "dallas"))
    == "nobody is slowed down without agreeing"
  expect on_group("ann", stage: failed(), owls => owls.request = asked_by("ann"))
    == "an open request is never rewritten"
}

test "only an engineer outside the group carries out a move" {
  expect on_group("bo", :admin, started(), owls => owls.set_stage(failed(by: "bo")))
    == "only an engineer outside the group carries out a move"
  expect on_group("bo", each(Role.player, Role.admin), accepted(), owls => {
    owls.set_stage(started(by: "bo"))
  }) == "only an engineer outside the group carries out a move"

  expect on_group("bo", each(Role.player, Role.admin), started(), owls => {
    move_to(edit owls, "dallas")
  }) == "only an engineer outside the group carries out a move"

  rule = "only its members change a group, apart from an engineer's steps"
  expect on_group("mal", stage: started(), owls => move_to(edit owls, "dallas")) == rule
  expect on_group("eve", :engineer, started(), owls => {
    move_to(edit owls, "dallas")
    if each(true, false) { owls.name = "Larks" } else { owls.correction = corrected().correction }
  }) == rule
}

fn correct_to(edit group: Group, server_id: Str, unconfirmed: [Text] = ["bo"]) {
  group.correction = Correction {
    captain_id: "ann",
    from_id: group.home_id,
    unconfirmed: Set.of(unconfirmed),
  }

  group.home_id = server_id
}

// The Owls have never asked, and Ann has corrected their server to Dallas.
fn corrected(unconfirmed: [Text] = ["bo"]) -> Group {
  var group = Group { ..owls(), request: none }
  correct_to(edit group, "dallas", unconfirmed)
  group
}

test "only the captain corrects a group's server, and only while no request is open" {
  rule = "nobody is slowed down without agreeing"
  idle = each(
    Group { ..owls(), request: none },
    owls(:withdrawn),
    owls(declined()),
    owls(:moved("tokyo", "london")),
  )
  expect on_group("ann", from: idle, owls => correct_to(edit owls, "dallas")) == allowed
  expect on_group("bo", from: idle, owls => correct_to(edit owls, "dallas", ["ann"])) == rule
  expect on_group("ann", from: idle, owls => {
    correct_to(edit owls, "dallas")
    owls.request = asked_by("ann")
  }) == rule

  expect on_group("ann", stage: each(Stage.waiting, offered("dallas")), owls => {
    correct_to(edit owls, "dallas")
    if each(false, true) { owls.set_stage(:withdrawn) }
  }) == rule
}

test "nobody can confirm a server for me" {
  rule = "nobody can confirm a server for me"
  confirmed = each(corrected([]), Group { ..corrected(), correction: none })
  expect on_group("bo", from: corrected(), owls => owls = confirmed) == allowed
  expect on_group("ann", :admin, from: corrected(), owls => owls = confirmed) == rule

  // Bo's confirmation of Dallas doesn't pass to another server, even one that he was on before.
  expect on_group("ann", from: confirmed, owls => owls.home_id = each("tokyo", "london")) == rule
}

test "while a request is open, every member has confirmed the server" {
  rule = "while a request is open, every member has confirmed the server"
  user_id = each("ann", "bo")
  expect on_group(user_id, from: corrected([]), owls => owls.request = asked_by(user_id)) == allowed
  expect on_group(user_id, from: corrected(), owls => owls.request = asked_by(user_id)) == rule
  expect on_group(user_id, stage: each(Stage.waiting, offered("dallas")), owls => {
    owls.correction = corrected().correction
  }) == rule
}

test "only someone else's correction leaves me to confirm" {
  (rule, settled) = ("only someone else's correction leaves me to confirm", corrected([]))
  expect on_group(each("ann", "bo"), from: settled, owls => owls = corrected()) == rule
  expect on_group("ann", from: settled, owls => correct_to(edit owls, "tokyo", ["ann", "bo"]))
    == rule
  expect on_group("cy", from: corrected(["cy"]), owls => owls.members["cy"] = Member {
    place: "Cairo",
  }) == rule

  expect on_group("bo", stage: started(), owls => {
    move_to(edit owls, "dallas")
    owls.correction = corrected().correction
  }) == rule
}

test "a request ends as moved just when the group takes its offer" {
  rule = "a request ends as moved just when the group takes its offer"
  agreed = started()
  expect on_group("bo", stage: each(Stage.waiting, copy agreed), owls => {
    owls.set_stage(:moved("london", each("london", "dallas")))
  }) == rule

  expect on_group("bo", stage: agreed, owls => {
    owls.home_id = "dallas"
    owls.set_stage(
      each(
        copy agreed,
        Stage.withdrawn,
        Stage.moved("tokyo", "dallas"),
        Stage.moved("london", "tokyo"),
      )
    )
  }) == rule
}

test "a retired server isn't offered, agreed to or moved to" {
  rule = "a retired server isn't offered, agreed to or moved to"
  (open, agreed) = (offered("paris"), offered("paris", ["ann"]))
  expect on_group("eve", :engineer, owls => owls.set_stage(open)) == rule
  expect on_group("ann", stage: open, owls => owls.set_stage(agreed)) == rule
  expect on_group("bo", stage: agreed, owls => owls.set_stage(accepted(agreed))) == rule
  expect on_group("eve", :engineer, accepted(agreed), owls => owls.set_stage(started(agreed)))
    == rule
  expect on_group("eve", :engineer, started(agreed), owls => move_to(edit owls, "paris")) == rule
  expect on_group("ann", stage: agreed, owls => owls.set_stage(offered("paris", round: 1)))
    == allowed
}

test "history is never rewritten, or written in another's name" {
  rule = "history is never rewritten, or written in another's name"
  expect verdict("bo", db => db.history.put(("owls", "2"), entry_by("bo"))) == allowed
  expect verdict("bo", db => db.history.put(("owls", "2"), entry_by("ann"))) == rule
  expect verdict("bo", db => db.history.put(("owls", "1"), entry_by("bo"))) == rule
  expect verdict("ann", db => db.history.remove(("owls", "1"))) == rule
}

test "only its members write in a group's history, and engineers once it has asked" {
  rule = "only its members write in a group's history, and engineers once it has asked"
  reply = entry_by("eve", :replied("Hello"))
  expect verdict("bo", db => db.history.put(("larks", "2"), entry_by("bo"))) == allowed
  expect verdict("mal", db => db.history.put(("owls", "2"), entry_by("mal"))) == rule
  expect verdict("bo", db => db.history.put(("gone", "2"), entry_by("bo"))) == rule
  expect verdict("eve", :engineer, db => db.history.put(("owls", "2"), reply)) == allowed
  expect verdict("eve", :player, db => db.history.put(("owls", "2"), reply)) == rule
  expect verdict("eve", :admin, db => db.history.put((each("larks", "gone"), "2"), reply)) == rule
}

test "a line of history can't tell of something that didn't happen" {
  rule = "a line of history says what happened, and when"
  made_up: List<Event> = [
    :started,
    :corrected_home("london"),
    :corrected_home("dallas"),
    :confirmed_home("london"),
    :joined,
    :left,
    :removed("ann"),
    :removed("mal"),
    :changed_figures([]),
    :asked("I lag."),
    :withdrew,
    :offered("dallas", ""),
    :declined("No."),
    :turned_down,
    :agreed,
    :accepted("dallas"),
    :started_move("dallas"),
    :finished_move("london"),
    :failed_move("dallas", "It timed out."),
    :moved("london"),
  ]
  (user_id, stage) = (
    each("bo", "eve"),
    each(
      Stage.waiting,
      offered("dallas"),
      Stage.withdrawn,
      declined(),
      Stage.moved("tokyo", "london"),
    ),
  )
  for event in made_up {
    expect on_group(user_id, :engineer, stage, event: event, _ => {}) == rule
  }
}

test "a line of history has the right details, side and time" {
  rule = "a line of history says what happened, and when"
  (offer, agreed) = (offered("dallas", remark: "Try it."), offered("dallas", ["ann"]))
  (event, expected) = each(
    (Event.offered("dallas", "Try it."), allowed),
    (Event.offered("tokyo", "Try it."), rule),
    (Event.offered("dallas", "Take it."), rule),
  )
  expect on_group("eve", :engineer, event: event, owls => owls.set_stage(offer)) == expected
  expect on_group("eve", :engineer, event: :declined("Never."), owls => owls.set_stage(declined()))
    == rule
  expect on_group(
    "ann",
    stage: :withdrawn,
    event: :asked("Hi."),
    owls => owls.request = asked_by("ann"),
  ) == rule
  for wrong in [
    Event.finished_move("tokyo"), Event.moved("dallas"), Event.corrected_home("dallas"),
  ] {
    expect on_group("eve", :engineer, started(), event: wrong, owls => move_to(edit owls, "dallas"))
      == rule
  }

  expect on_group("bo", stage: agreed, event: :accepted("tokyo"), owls => accept(edit owls)) == rule
  for wrong in [
    Event.failed_move("tokyo", "It timed out."),
    Event.failed_move("dallas", "No."),
    Event.turned_down,
  ] {
    expect on_group("eve", :engineer, started(), event: wrong, owls => owls.set_stage(failed()))
      == rule
  }

  expect on_group(
    "eve",
    :engineer,
    accepted(),
    event: :started_move("tokyo"),
    owls => owls.set_stage(started()),
  ) == rule
  expect on_group("ann", stage: agreed, event: :took_back, _ => {}) == rule
  expect on_group("eve", :engineer, agreed, event: :took_back, _ => {}) == rule
  expect on_group("bo", event: :changed_figures([]), owls => owls.remove_member("bo")) == rule

  expect on_group("bo", from: corrected(), event: :confirmed_home("london"), owls => {
    owls = corrected([])
  }) == rule

  expect on_group("bo", event: :replied("From the desk"), _ => {}) == rule
  expect on_group("eve", :engineer, event: :said("From the group"), _ => {}) == rule

  backdated = Entry { ..entry_by("bo"), at: Moment.epoch() - 1h }
  expect verdict("bo", db => db.history.put(("owls", "2"), backdated)) == rule
}

test "a group's news adds to its history" {
  rule = "a group's news adds to its history, which goes when it does"
  expect verdict("ann", db => _ = db.groups.update("owls", owls => owls.name = "Wrens")) == allowed
  expect verdict(
    "ann",
    db => _ = db.groups.update("larks", larks => correct_to(edit larks, "dallas")),
  ) == rule
  expect verdict("ann", db => _ = db.groups.update("owls", owls => match each(0..3) {
    0 => owls.set_stage(:withdrawn)
    1 => owls.remove_member("bo")
    else => owls.members["ann"].delays["tokyo"] = 9
  })) == rule

  expect verdict("bo", from: corrected(), db => db.groups.put("owls", corrected([]))) == rule
}

test "a group's history goes when it does" {
  expect verdict("ann", db => db.groups.remove("owls"))
    == "a group's news adds to its history, which goes when it does"

  expect verdict("ann", db => {
    db.groups.remove("owls")
    db.history.remove(("owls", "1"))
  }) == allowed
}

test "a player adds only so many lines of history in a day, in all of their groups" {
  (in_larks, expected) = each(
    (499, allowed),
    (500, "You've made a great many changes today. Please try again tomorrow."),
  )
  expect verdict("bo", db => {
    for i in 0..in_larks { db.history.insert(("larks", "{i}"), entry_by("bo")) }
    db.history.insert(("owls", "2"), entry_by("bo"))
  }) == expected
}
