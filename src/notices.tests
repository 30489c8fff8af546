import calls { Seen }
import server/scenarios { checkpoint, set_peer, wait }
import ./accepting { accept, accepted_by }
import ./agreement { agree }
import ./desk
import ./main { play }
import ./membership { join_by_link }
import ./moves { send_offer }
import ./moving { accept_as, carry_out, owls_to_accept }
import ./people
import ./requests { owls_asking }
import ./scenes/accounts { invited }
import ./scenes/inbox { told }

test "members are mailed about an offer, their own lapsed agreement, and the move" with scenarios {
  play(() => {
    (owls, since) = (owls_asking(), checkpoint())
    send_offer(owls, "Dallas")
    expect told(since, "https://app.example/groups/{owls.id}") == ["ann", "bo", "cy"]

    agree(owls, owls.ann)
    for delay in [131, 132] { owls.enter(owls.cy, [("Dallas", delay)]) }
    expect told(since, "since you agreed") == ["ann"]

    agree(owls, owls.ann)
    accept(owls)
    expect told(since, "It has accepted the offer") == ["ann", "bo"]
    expect told(since, "moved").is_empty() and told(since, "is done").is_empty()
    carry_out(owls)
    expect told(since, "Its move is done") == ["ann", "bo", "cy"]
  })
}

test "a mail waits out an outage, and isn't sent to someone who has left by then" with scenarios {
  play(() => {
    owls = owls_asking()
    set_peer("smtp", :down)
    owls.admin.send(Server.desk.decline(owls.at_desk(), "No."))
    wait(1m)
    owls.bo.send(Server.membership.leave(owls.id, Seen.of(false)))
    since = checkpoint()
    set_peer("smtp", :ok)
    wait(15m)
    expect told(since, "The engineer has said why") == ["ann", "cy"]
  })
}

test "someone whose account is disabled gets no mail" with scenarios {
  play(() => {
    (owls, since) = (owls_asking(), checkpoint())
    owls.admin.send(Server.people.set_disabled(membership.id_of(owls.report(), "cy"), true))
    send_offer(owls, "Dallas")
    expect told(since, "news for Owls") == ["ann", "bo"]
  })
}

test "an acceptance is mailed once, to the other members and to whoever made the offer"
    with scenarios {
  play(() => {
    (owls, _) = (owls_to_accept(), invited("fay", :engineer))
    wait(1m)
    since = checkpoint()
    for member in [copy owls.ann, copy owls.ann, copy owls.bo] { accept_as(owls, member) }
    expect told(since, "news for Owls") == ["bo", "admin"]
    expect told(since, "https://app.example/groups/{owls.id}") == ["bo"]
    expect told(since, "https://app.example/desk/{owls.id}") == ["admin"]
    expect told(since, "moved").is_empty()
  })
}

test "whoever made the offer isn't mailed as an engineer once they're demoted, disabled or a member"
    with scenarios {
  play(() => {
    (owls, (fay, fay_id)) = (owls_to_accept(), invited("fay", :engineer))
    fay.send(Server.desk.offer(owls.at_desk(), owls.server_ids["Dallas"], ""))
    became = each("player", "disabled", "member")
    match became {
      "player" => owls.admin.send(Server.people.set_role(fay_id, :player))
      "disabled" => owls.admin.send(Server.people.set_disabled(fay_id, true))
      else => {
        join_by_link(fay, owls.ann.send(Server.membership.invite_code(owls.id)), "Oslo")
        owls.enter(fay, [("London", 50), ("Dallas", 50)])
      }
    }

    agree(owls, owls.bo)
    wait(1m)
    since = checkpoint()
    accept_as(owls, owls.ann)
    expect told(since, "/desk/").is_empty()
    expect told(since, "news for Owls").join(" ")
      == if became == "member" { "bo fay" } else { "bo" }
  })
}

test "an acceptance of a move that slows nobody ends when someone joins, and its member is mailed"
    with scenarios {
  play(() => {
    owls = owls_to_accept()
    owls.enter(owls.bo, [("Dallas", 10)])
    accept_as(owls, owls.ann)
    owls.enter(owls.bo, [("Dallas", 10)])
    expect accepted_by(owls) == "ann"

    wait(1m)
    since = checkpoint()
    join_by_link(owls.cy, owls.ann.send(Server.membership.invite_code(owls.id)), "Cairo")
    owls.cy.send(Server.membership.leave(owls.id, Seen.of(false)))
    expect told(since, "news for Owls") == ["ann"] and told(since, "that you accepted") == ["ann"]
    expect carry_out(owls) fails e and e.message == "The group hasn't accepted the move."
    accept_as(owls, each(copy owls.ann, copy owls.bo))
    carry_out(owls)
  })
}

test "the member who accepted is told when another ends that, and not when they do" with scenarios {
  play(() => {
    (owls, is_own) = (owls_to_accept(), each(false, true))
    accept_as(owls, if is_own { copy owls.bo } else { copy owls.ann })
    since = checkpoint()
    match each(0..4) {
      0 => owls.enter(owls.bo, [("Tokyo", 241)])
      1 => owls.bo.send(Server.requests.take_back(owls.id))
      2 => owls.bo.send(Server.requests.turn_down(Seen.of(owls.report().terms.step)))
      else => owls.bo.send(Server.membership.leave(owls.id, Seen.of(false)))
    }

    expect told(since, "that you accepted").join(" ") == if is_own { "" } else { "ann" }
  })
}

test "every member gets one mail when a move starts, and one when it ends" with scenarios {
  play(() => {
    owls = owls_to_accept()
    accept_as(owls, owls.ann)
    wait(1m)
    since = checkpoint()
    owls.admin.send(Server.moving.start(owls.at_desk()))
    expect told(since, "is making its move") == ["ann", "bo"]

    (ending, words) = each(
      (Server.moving.mark_done(owls.at_desk()), "Its move is done"),
      (Server.moving.mark_failed(owls.at_desk(), "The transfer timed out"), "Its move failed"),
    )
    owls.admin.send(ending)
    expect told(since, words) == ["ann", "bo"]
    expect told(since, "news for Owls") == ["ann", "ann", "bo", "bo"]
  })
}
