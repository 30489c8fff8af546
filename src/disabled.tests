// No move starts while someone whom it slows is disabled. Dallas slows Bo, and not Ann.
import server/scenarios { checkpoint, wait }
import ./confirming { lines }
import ./main { play }
import ./membership { id_of }
import ./moving { accept_as, owls_to_accept }
import ./notices { told }
import ./owls { Owls }
import ./people { invited }

fn set_disabled(owls: Owls, id: Str, is_disabled: Bool = true) {
  owls.eve.send(Server.people.set_disabled(id, is_disabled))
}

const refusal = "The move can't start while bo is disabled."

test "a start is refused while a slowed player is disabled, and goes through once they're enabled"
    with scenarios {
  play(() => {
    (owls, (fay, _)) = (owls_to_accept(), invited("fay", :engineer))
    accept_as(owls, owls.ann)
    (bo_id, start) = (id_of(owls.report(), "bo"), Server.moving.start(owls.at_desk()))
    before = (owls.report(), lines(owls))
    since = checkpoint()
    set_disabled(owls, bo_id)
    expect fay.send(start) fails e and e.message == refusal
    wait(1m)
    expect (owls.report(), lines(owls)) == before and told(since, "making its move").is_empty()

    set_disabled(owls, bo_id, false)
    fay.send(start)
    expect owls.report().handover.is_moving and told(since, "making its move") == ["ann", "bo"]
  })
}
