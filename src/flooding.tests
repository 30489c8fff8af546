// Anyone can make an account, so whatever a player can repeat has to run out.
import calls { Edit, Seen }
import server/scenarios { wait }
import ./figures
import ./groups
import ./history
import ./main { play }
import ./membership
import ./requests
import ./scenes/owls { three_owls }
import ./scenes/steps { TestGroup, join_by_link }

type Flood = messages | figures | requests | agreements | memberships | corrections

// Has Ann do something, and then undo it. That's two lines of history.
fn there_and_back(owls: TestGroup, flood: Flood) {
  TestGroup { id, ann, bo, .. } = owls
  match flood {
    :messages => for text in ["Spam", "More spam"] { ann.send(Server.history.say(id, text)) }
    :figures => for delay in [16, 15] { owls.enter(ann, [("London", delay)]) }
    :requests => {
      owls.withdraw(ann)
      owls.ask(ann, "Again")
    }
    :agreements => {
      owls.agree(ann)
      owls.take_back(ann)
    }
    :memberships => {
      owls.leave(ann)
      join_by_link(ann, bo.send(Server.membership.invite_code(id)), "Leeds")
    }
    :corrections => {
      step = owls.report().terms.step
      if step.is_open { ann.send(Server.requests.withdraw(Seen.of(step))) }
      for server in ["Lisbon", "London"] { owls.correct(ann, server) }
    }
  }
}

fn repeat(owls: TestGroup, flood: Flood, times: Int) {
  for _ in 0..times { there_and_back(owls, flood) }
}

test "a player can write a lot in a day, but not without end" with scenarios {
  set_time_limit(5m)
  flood = each(Flood.all)
  play(() => {
    owls = three_owls(:offered)
    repeat(owls, flood, 240)
    expect repeat(owls, flood, 261) fails e and e.message.contains("try again tomorrow")
    owls.bo.send(Server.history.say(owls.id, "I can still write."))
    wait(24h)
    _ = owls.ann.send(Server.groups.start("Larks", owls.server_ids["London"], "Leeds"))
  })
}

test "a player who has written too much can still stop a move, and leave" with scenarios {
  set_time_limit(5m)
  play(() => {
    owls = three_owls(:agreed)
    expect repeat(owls, :messages, 251) fails e and e.message.contains("try again tomorrow")
    owls.take_back(owls.ann)
    owls.turn_down(owls.ann)
    owls.withdraw(owls.ann)
    owls.remove("bo")
    owls.leave(owls.ann)
  })
}

test "a busy engineer isn't stopped" with scenarios {
  set_time_limit(5m)
  play(() => {
    owls = three_owls(:offered)
    for _ in 0..600 {
      owls.admin.send(Server.history.say(owls.id, "We're looking into it."))
    }
  })
}

// The server keeps each one's reply for a day, in case the call is sent again.
test "saves that change nothing run out too" with scenarios {
  set_time_limit(5m)
  play(() => {
    owls = three_owls(:offered)
    sheet = owls.ann.send(Server.figures.mine(owls.id))
    saving = Server.figures.save(owls.id, Edit.of(sheet, sheet))
    statuses = List.filled_by(5_000, _ => owls.ann.post_call(saving).status())
    expect statuses[..4_900].all(status => status == 200) and statuses.last() == 429
  })
}
