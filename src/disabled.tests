// Most of these use the two Owls of scenes/owls.tests, where Dallas slows Bo and not Ann.
import calls { Seen }
import tasks
import test_tabs { css }
import server/scenarios { becomes_true, checkpoint, wait }
import server/two_worlds
import ./desk
import ./history
import ./main { play }
import ./moving
import ./people
import ./progress { DeskTerms }
import ./scenes/accounts { invited, reset_a_password }
import ./scenes/inbox { told }
import ./scenes/owls { alone_with_offer, three_owls, two_owls }
import ./scenes/screens { column }
import ./scenes/steps { TestGroup, id_of }

fn set_disabled(owls: TestGroup, id: Str, is_disabled: Bool = true) {
  owls.admin.send(Server.people.set_disabled(id, is_disabled))
}

const refusal = "The move can't start while bo is disabled."

test "a start is refused while a slowed player is disabled, and goes through once they're enabled"
    with scenarios {
  play(() => {
    (owls, (fay, _)) = (two_owls(:accepted), invited("fay", :engineer))
    (bo_id, start) = (id_of(owls.report(), "bo"), Server.moving.start(owls.at_desk()))
    before = (owls.report(), owls.lines())
    since = checkpoint()
    set_disabled(owls, bo_id)
    expect fay.send(start) fails e and e.message == refusal
    wait(1m)
    expect (owls.report(), owls.lines()) == before and told(since, "making its move").is_empty()

    set_disabled(owls, bo_id, false)
    fay.send(start)
    expect owls.report().handover.is_moving and told(since, "making its move") == ["ann", "bo"]
  })
}

test "the engineer's screens say so before the press, and only for that group"
    with scenarios, test_tabs {
  set_time_limit(5m)
  play(() => {
    (owls, (fay, _)) = (two_owls(:accepted), invited("fay", :engineer))
    larks = alone_with_offer(owls, "Larks")
    larks.accept(owls.ann)
    (tab, desk) = (fay.open_tab("/desk/{owls.id}"), fay.open_tab("/desk"))
    bo_id = id_of(owls.report(), "bo")
    expect tab.count(css(".holdup")) == 0
    tab.click("Start…")

    set_disabled(owls, bo_id)
    if each(false, true) {
      expect becomes_true(5s, () => tab.texts(css(".holdup")) == [refusal])
    }

    tab.click("Start the move")
    expect tab.has_text(css("#notices"), refusal) and not owls.report().handover.is_moving
    expect fay.open_tab("/desk/{owls.id}").texts(css(".holdup")) == [refusal]
    expect fay.open_tab("/desk/{larks.id}").count(css(".holdup")) == 0
    expect becomes_true(
      5s,
      () => column(desk, 7, within: ".moves") == ["Player disabled", "Ready to start"],
    )

    set_disabled(owls, bo_id, false)
    expect becomes_true(5s, () => tab.count(css(".holdup")) == 0)
    wait(1s)
    tab.click("Start…")
    tab.click("Start the move")
    expect owls.report().handover.is_moving
  })
}

test "the desk tells of a retired server ahead of a disabled player" with scenarios, test_tabs {
  play(() => {
    owls = two_owls(:agreed)
    owls.accept(owls.bo)
    set_disabled(owls, id_of(owls.report(), "bo"))
    tab = owls.admin.open_tab("/desk")
    expect column(tab, 1, within: ".moves") == ["Owls"]
      and column(tab, 7, within: ".moves") == ["Player disabled"]
    owls.retire("Dallas")
    expect becomes_true(5s, () => column(tab, 7, within: ".moves") == ["Server retired"])
  })
}

test "someone who isn't slowed holds up no start, and nobody holds up a move that's under way"
    with scenarios {
  play(() => {
    (owls, (fay, _)) = (two_owls(:accepted), invited("fay", :engineer))
    (group, seen) = (owls.report(), owls.at_desk())
    set_disabled(owls, id_of(group, "ann"))
    expect fay.send(Server.disabled.holdups()).is_empty()
    fay.send(Server.moving.start(seen))

    set_disabled(owls, id_of(group, "bo"))
    expect fay.send(Server.disabled.holdups()).is_empty()
    moving = fay.send(Server.desk.review(owls.id))
    under_way = Seen.of(DeskTerms { terms: moving.terms, handover: moving.handover })
    (ending, home) = each(
      (Server.moving.mark_done(under_way), "Dallas"),
      (Server.moving.mark_failed(under_way, "It timed out."), "London"),
    )
    fay.send(ending)
    expect fay.send(Server.desk.review(owls.id)).home.name == home
  })
}

test "the refusal names each slowed player who is disabled, even one who was before the acceptance"
    with scenarios {
  play(() => {
    owls = three_owls(:asked)
    owls.enter(owls.cy, [("Tokyo", 200)])  // Tokyo slows Ann and Bo, and not Cy.
    owls.offer("Tokyo")
    for member in [copy owls.ann, copy owls.bo] { owls.agree(member) }
    group = owls.report()
    set_disabled(owls, id_of(group, "bo"))
    owls.accept(owls.cy)
    seen = owls.at_desk()
    for name in ["ann", "cy"] { set_disabled(owls, id_of(group, name)) }
    expect owls.admin.send(Server.moving.start(seen)) fails e
      and e.message == "The move can't start while ann and bo are disabled."
  })
}

test "a start that races a disabling either goes through or is refused for that" with scenarios {
  set_time_limit(5m)
  play(() => {
    (owls, (fay, _)) = (two_owls(:accepted), invited("fay", :engineer))
    racing = [
      fay.new_call(Server.moving.start(owls.at_desk())),
      owls.admin.new_call(Server.people.set_disabled(id_of(owls.report(), "bo"), true)),
    ]
    statuses = simulate(only: [], () => tasks.map_index(2, i => racing[i].send().status()))
    is_moving = owls.report().handover.is_moving
    expect statuses == [if is_moving { 200 } else { 400 }, 200]
    expect fay.send(Server.disabled.holdups()).is_empty() == is_moving
  })
}

// Everyone here has the same password, and signing in with Bo's is meant to tell him.
test "a player can't tell that a friend is disabled" with scenarios {
  set_time_limit(5m)
  two_worlds.run(
    play,
    worlds => {
      owls = two_owls(:accepted)
      (bo_id, seen) = (id_of(owls.report(), "bo"), owls.at_desk())
      _ = worlds.secretly(owner: owls.admin, outsiders: [copy owls.ann], () => {
        owls.admin.post_call(Server.people.set_disabled(bo_id, true))
      })

      engineers_presses = [
        Server.moving.start(seen), Server.moving.mark_done(seen),
        Server.moving.mark_failed(seen, "No."), Server.desk.decline(seen, "No."),
      ]
      for press in engineers_presses { _ = owls.ann.post_call(press) }
      _ = owls.ann.post_call(Server.history.page(owls.id, ""))
      _ = owls.save_to_all()
      reset_a_password(owls.ann, "spare")
    },
    except: ["POST /_calls/account/sign_in"],
  )
}
