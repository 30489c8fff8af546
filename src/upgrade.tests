// golden/ has the data of a scene that ran on the last build to save a GroupV1.
//
// - The Owls are as in `two_owls`, with an open offer of Dallas that Bo has agreed to.
// - Ann corrected the Larks' server from Tokyo to London and removed Cy. They then moved to Dallas,
//   and she removed Bo.
//
// golden/v2/ is from the last build in which accepting an offer moved the group.
//
// - The Owls are the same.
// - Ann removed Cy from the Larks, who then moved from London to Tokyo.
import calls { Seen }
import server/scenarios { kill, move_clock, start, write_file }
import ./groups
import ./history
import ./main { play }
import ./progress { Route }
import ./requests
import ./scenes/accounts { signed_in }
import ./scenes/steps { TestGroup }
import ./servers

type Release = first | moved_on_accepting

const log: [u8] = embed "golden/state.0"
const spare_log: [u8] = embed "golden/state.1"
const v2_log: [u8] = embed "golden/v2/state.0"
const v2_spare_log: [u8] = embed "golden/v2/state.1"

// Starts the server again on that data, and finds one of Ann's groups.
fn saved_earlier(name: Str, by: Release = :first) -> TestGroup {
  kill()
  move_clock(48h)  // Every scene uses the same idempotency keys, which the server keeps for a day.
  write_file("earlier/state.0", if by is :first { log } else { v2_log })
  write_file("earlier/state.1", if by is :first { spare_log } else { v2_spare_log })
  start(["DATA=earlier"])
  (admin, ann, bo, cy) = (signed_in("admin"), signed_in("ann"), signed_in("bo"), signed_in("cy"))
  id = ann.send(Server.groups.mine()).first_where(it => it.name == name)?.id else never
  server_ids = Map.of(ann.send(Server.servers.list()), it => (it.name, it.id))
  TestGroup(id, admin, ann, bo, cy, server_ids)
}

test "nobody in a group that was saved earlier has to confirm, and its offer can be accepted"
    with scenarios {
  play(() => {
    owls = saved_earlier("Owls")
    group = owls.report()
    expect group.correction is none and group.players.map(it => it.has_confirmed) == [true, true]
    owls.ann.send(Server.requests.accept(Seen.of(group.terms)))
    owls.carry_out()
    expect owls.report().home.name == "Dallas"
  })
}

test "a move that was saved earlier says where it went, even after a correction" with scenarios {
  play(() => {
    larks = saved_earlier("Larks")
    expect larks.report().may.ask
    larks.correct(larks.ann, "Tokyo")
    expect larks.report().progress?.status == some(:moved(Route { from: "London", to: "Dallas" }))
  })
}

test "the engineer is told of a removal that was saved earlier, if it came after the move"
    with scenarios {
  play(() => {
    larks = saved_earlier("Larks")
    larks.ask(larks.ann)
    expect larks.removed_names() == ["bo"]
  })
}

test "a group that moved by accepting is still moved, and its history reads as it did"
    with scenarios {
  play(() => {
    larks = saved_earlier("Larks", :moved_on_accepting)
    expect larks.report().home.name == "Tokyo"
    expect larks.report().progress?.status == some(:moved(Route { from: "London", to: "Tokyo" }))
    lines = larks.ann.send(Server.history.page(larks.id, "")).items
    expect lines.map(it => "{it.author} {it.action}") == [
      "ann accepted the move to Tokyo",
      "Admin offered a move to Tokyo",
      "ann asked for a move",
      "ann entered 2 figures",
      "ann removed cy",
      "cy joined",
      "ann started the group",
    ]

    larks.ask(larks.ann)
    expect larks.removed_names().is_empty()
  })
}

test "no move that was saved earlier is on the list, and an earlier offer joins it once accepted"
    with scenarios {
  play(() => {
    owls = saved_earlier("Owls", each(Release.first, Release.moved_on_accepting))
    expect owls.moves_to_make().is_empty()
    owls.accept(owls.ann)
    expect owls.moves_to_make() == ["Owls"] and owls.report().home.name == "London"
  })
}

test "a request at any other stage is kept as it was" {
  offer = Offer { id: "2", server_id: "dallas", engineer_id: "eve", remark: "Try it.", round: 3 }
  refusal = Refusal { engineer_id: "eve", reason: "No." }
  (stage, expected) = each(
    (StageV1.waiting, Stage.waiting),
    (StageV1.offered(offer), Stage.offered(offer)),
    (StageV1.declined(refusal), Stage.declined(refusal)),
    (StageV1.withdrawn, Stage.withdrawn),
  )
  asked_at = Moment.epoch() + 1h
  expect RequestV1 { id: "1", asker_id: "bo", complaint: "I lag.", asked_at, stage }.upgraded(
    "london"
  ) == Request { id: "1", asker_id: "bo", complaint: "I lag.", asked_at, stage: expected }
}
