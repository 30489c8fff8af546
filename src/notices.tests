import calls { Seen }
import server/scenarios { Checkpoint, checkpoint, set_peer, wait }
import ./accepting { accept }
import ./agreement { agree }
import ./desk
import ./main { play }
import ./membership
import ./moves { send_offer }
import ./moving { carry_out }
import ./requests { owls_asking }
import ./people

// Who has been sent a mail that says `words`, once for each mail.
pub fn told(since: Checkpoint, words: Str) -> List<Text> {
  wait(1m)
  names: List<Text> = ["ann", "bo", "cy"]
  names.flat_map(name => {
    since.outgoing_calls("MAIL {name}@example.com")
      .filter(it => it.body.contains(words))
      .map(_ => copy name)
  })
}

test "members are mailed about an offer, their own lapsed agreement, and the move" with scenarios {
  play(() => {
    (owls, since) = (owls_asking(), checkpoint())
    send_offer(owls, "Dallas")
    expect told(since, "https://app.example/groups/{owls.id}") == ["ann", "bo", "cy"]

    agree(owls, owls.ann)
    for delay in [131, 132] { owls.enter(owls.cy, [("Dallas", delay)]) }
    expect told(since, "since you agreed") == ["ann"]

    agree(owls, owls.ann)
    accept(owls)
    expect told(since, "It has accepted") == ["ann", "bo"]
    expect told(since, "moved").is_empty() and told(since, "is done").is_empty()
    carry_out(owls)
    expect told(since, "Its move is done") == ["ann", "bo", "cy"]
  })
}

test "a mail waits out an outage, and isn't sent to someone who has left by then" with scenarios {
  play(() => {
    owls = owls_asking()
    set_peer("smtp", :down)
    owls.eve.send(Server.desk.decline(owls.at_desk(), "No."))
    wait(1m)
    owls.bo.send(Server.membership.leave(owls.id, Seen.of(false)))
    since = checkpoint()
    set_peer("smtp", :ok)
    wait(15m)
    expect told(since, "The engineer has said why") == ["ann", "cy"]
  })
}

test "someone whose account is disabled gets no mail" with scenarios {
  play(() => {
    (owls, since) = (owls_asking(), checkpoint())
    owls.eve.send(Server.people.set_disabled(membership.id_of(owls.report(), "cy"), true))
    send_offer(owls, "Dallas")
    expect told(since, "news for Owls") == ["ann", "bo"]
  })
}
