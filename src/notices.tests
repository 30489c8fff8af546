import server/scenarios { checkpoint, set_peer, wait }
import ./desk
import ./main { play }
import ./moving
import ./people
import ./scenes/accounts { invited }
import ./scenes/inbox { told }
import ./scenes/owls { three_owls, two_owls }
import ./scenes/steps { id_of }

test "members are mailed about an offer, their own lapsed agreement, and the move" with scenarios {
  play(() => {
    (owls, since) = (three_owls(:asked), checkpoint())
    owls.offer("Dallas")
    expect told(since, "https://app.example/groups/{owls.id}") == ["ann", "bo", "cy"]

    owls.agree(owls.ann)
    for delay in [131, 132] { owls.enter(owls.cy, [("Dallas", delay)]) }
    expect told(since, "since you agreed") == ["ann"]

    owls.agree(owls.ann)
    owls.accept(owls.cy)
    expect told(since, "It has accepted the offer") == ["ann", "bo"]
    expect told(since, "moved").is_empty() and told(since, "is done").is_empty()
    owls.carry_out()
    expect told(since, "Its move is done") == ["ann", "bo", "cy"]
  })
}

test "a mail waits out an outage, and isn't sent to someone who has left by then" with scenarios {
  play(() => {
    owls = three_owls(:asked)
    set_peer("smtp", :down)
    owls.decline("No.")
    wait(1m)
    owls.leave(owls.bo)
    since = checkpoint()
    set_peer("smtp", :ok)
    wait(15m)
    expect told(since, "The engineer has said why") == ["ann", "cy"]
  })
}

test "someone whose account is disabled gets no mail" with scenarios {
  play(() => {
    (owls, since) = (three_owls(:asked), checkpoint())
    owls.admin.send(Server.people.set_disabled(id_of(owls.report(), "cy"), true))
    owls.offer("Dallas")
    expect told(since, "news for Owls") == ["ann", "bo"]
  })
}

test "an acceptance is mailed once, to the other members and to whoever made the offer"
    with scenarios {
  play(() => {
    (owls, _) = (two_owls(:agreed), invited("fay", :engineer))
    wait(1m)
    since = checkpoint()
    for member in [copy owls.ann, copy owls.ann, copy owls.bo] { owls.accept(member) }
    expect told(since, "news for Owls") == ["bo", "admin"]
    expect told(since, "https://app.example/groups/{owls.id}") == ["bo"]
    expect told(since, "https://app.example/desk/{owls.id}") == ["admin"]
    expect told(since, "moved").is_empty()
  })
}

test "whoever made the offer isn't mailed as an engineer once they're demoted, disabled or a member"
    with scenarios {
  play(() => {
    (owls, (fay, fay_id)) = (two_owls(:agreed), invited("fay", :engineer))
    fay.send(Server.desk.offer(owls.at_desk(), owls.server_ids["Dallas"], ""))
    became = each("player", "disabled", "member")
    match became {
      "player" => owls.admin.send(Server.people.set_role(fay_id, :player))
      "disabled" => owls.admin.send(Server.people.set_disabled(fay_id, true))
      else => {
        owls.join(fay, "Oslo")
        owls.enter(fay, [("London", 50), ("Dallas", 50)])
      }
    }

    owls.agree(owls.bo)
    wait(1m)
    since = checkpoint()
    owls.accept(owls.ann)
    expect told(since, "/desk/").is_empty()
    expect told(since, "news for Owls").join(" ")
      == if became == "member" { "bo fay" } else { "bo" }
  })
}

test "an acceptance of a move that slows nobody ends when someone joins, and its member is mailed"
    with scenarios {
  play(() => {
    owls = two_owls(:agreed)
    owls.enter(owls.bo, [("Dallas", 10)])
    owls.accept(owls.ann)
    owls.enter(owls.bo, [("Dallas", 10)])
    expect owls.accepted_by() == "ann"

    wait(1m)
    since = checkpoint()
    owls.join(owls.cy, "Cairo")
    owls.leave(owls.cy)
    expect told(since, "news for Owls") == ["ann"] and told(since, "that you accepted") == ["ann"]
    expect owls.carry_out() fails e and e.message == "The group hasn't accepted the move."
    owls.accept(each(copy owls.ann, copy owls.bo))
    owls.carry_out()
  })
}

test "the member who accepted is told when another ends that, and not when they do" with scenarios {
  play(() => {
    (owls, is_own) = (two_owls(:agreed), each(false, true))
    owls.accept(if is_own { copy owls.bo } else { copy owls.ann })
    since = checkpoint()
    match each(0..4) {
      0 => owls.enter(owls.bo, [("Tokyo", 241)])
      1 => owls.take_back(owls.bo)
      2 => owls.turn_down(owls.bo)
      else => owls.leave(owls.bo)
    }

    expect told(since, "that you accepted").join(" ") == if is_own { "" } else { "ann" }
  })
}

test "every member gets one mail when a move starts, and one when it ends" with scenarios {
  play(() => {
    owls = two_owls(:accepted)
    wait(1m)
    since = checkpoint()
    owls.start_move()
    expect told(since, "is making its move") == ["ann", "bo"]

    (ending, words) = each(
      (Server.moving.mark_done(owls.at_desk()), "Its move is done"),
      (Server.moving.mark_failed(owls.at_desk(), "The transfer timed out"), "Its move failed"),
    )
    owls.admin.send(ending)
    expect told(since, words) == ["ann", "bo"]
    expect told(since, "news for Owls") == ["ann", "ann", "bo", "bo"]
  })
}
