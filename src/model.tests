// Plays generated histories against the real server, and against a plain model of a move.
// The model keeps no list of who has agreed. It notes when each thing last happened, and compares.
import calls { Seen }
import server/scenarios { TestClient }
import ./desk
import ./figures
import ./main { play }
import ./membership
import ./moving
import ./people
import ./progress { DeskTerms }
import ./scenes/accounts { signed_in }
import ./scenes/owls { three_owls_without_figures }
import ./scenes/steps { TestGroup, id_of }

type Player = ann | bo | cy
type Location = london | dallas | lisbon

// Few values, so that ties are common. 0 clears a figure.
type Figure = Int where 0 <= it <= 3

type Step =
  | enter(Player, Location, Figure)
  // from another group's form, whose other figures are blank
  | save_to_all(Player, Location, Figure)
  | offer(Location)
  | agree(Player)
  | take_back(Player)
  | accept(Player)
  | all_agree_and_accept  // so that many histories get as far as a move
  | look                  // The admin opens the offer, and leaves that screen as it is.
  | press(Button)
  | press_on_old_screen(Button)
  | start_while_disabled(Player)  // They're enabled again afterward.

type Button = start | done | failed

const names: List<Text> = ["London", "Dallas", "Lisbon"]

type Model {
  figures: List<List<Int>> = [[1, 2, 3], [2, 3, 1], [3, 2, 1]],  // by player, and then by location
  home: Location = :london,
  offered: Location? = some(:dallas),
  now: Int = 0,
  changed_at: Int = 0,  // when a figure or the offer last changed
  agreed_at: List<Int> = [0, 0, 0],
  took_back_at: Int = 0,
  accepted_at: Int = 0,
  started_at: Int = 0,
  looked_at: Int = 0,
}

fn Model.is_accepted(self) -> Bool { @accepted_at > max(@changed_at, @took_back_at) }

fn Model.is_moving(self) -> Bool { @started_at > @changed_at }

fn Model.is_screen_old(self) -> Bool {
  [@changed_at, @took_back_at, @accepted_at, @started_at].any(at => at > @looked_at)
}

// The steps that one stands for.
fn parts(step: Step) -> List<Step> {
  if step is not :all_agree_and_accept { return [step] }
  Player.all.map(player => Step.agree(player)) + [Step.accept(:bo)]
}

fn Model.is_known(self, at: Location) -> Bool { @figures.all(row => row[Int(at)] > 0) }

fn Model.is_slowed(self, player: Player, at: Location) -> Bool {
  row = @figures[Int(player)]
  row[Int(at)] > row[Int(@home)] > 0
}

// Returns whether the step is allowed.
fn Model.apply(edit self, step: Step) -> Bool {
  @now += 1
  match step {
    :enter(player, at, figure) => {
      if @figures[Int(player)][Int(at)] == figure { return true }
      if @is_moving() { return false }
      @changed_at = @now
      @figures[Int(player)][Int(at)] = figure
    }
    :save_to_all(player, at, figure) => {
      if figure == 0 or @is_moving() or @figures[Int(player)][Int(at)] == figure { return true }
      @changed_at = @now
      @figures[Int(player)][Int(at)] = figure
    }
    :offer(at) => {
      if @is_moving() or at == @home or not @is_known(at) or not @is_known(@home) { return false }
      (@offered, @changed_at) = (some(at), @now)
    }
    :agree(player) => {
      to = @offered else return false
      if not @is_slowed(player, to) or not @is_known(to) or not @is_known(@home) { return false }
      @agreed_at[Int(player)] = @now
    }
    :take_back(player) => {
      if @offered is none or @is_moving() { return false }
      if @agreed_at[Int(player)] > @changed_at { @took_back_at = @now }
      @agreed_at[Int(player)] = 0
    }
    :accept(_) => {
      to = @offered else return false
      if not @is_known(to) or not @is_known(@home) { return false }
      if Player.all.any(it => @is_slowed(it, to) and @agreed_at[Int(it)] <= @changed_at) {
        return false
      }

      if not @is_accepted() { @accepted_at = @now }
    }
    :all_agree_and_accept => panic("that's taken in parts")
    :look => {
      if @offered is not none { @looked_at = @now }
    }
    :press(button) => return @press(button)
    :press_on_old_screen(button) => return not @is_screen_old() and @press(button)
    :start_while_disabled(player) =>
      return @offered is some(to) and not @is_slowed(player, to) and @press(:start)
  }

  true
}

fn Model.press(edit self, button: Button) -> Bool {
  if button is :start {
    if not @is_accepted() or @is_moving() { return false }
    @started_at = @now
    return true
  }

  if not @is_moving() { return false }
  if button is :done { @home = @offered else never }
  (@offered, @changed_at) = (none, @now)
  true
}

fn press(owls: TestGroup, button: Button, seen: Seen<DeskTerms>) {
  match button {
    :start => owls.admin.send(Server.moving.start(seen))
    :failed => owls.admin.send(Server.moving.mark_failed(seen, "It timed out."))
    :done => {
      owls.admin.send(Server.moving.mark_done(seen))
      owls.ask(owls.ann, "Again, so that the history can go on.")
    }
  }
}

fn save_from_new_group(owls: TestGroup, member: TestClient, at: Location, figure: Figure) {
  larks = owls.start_another(member, "Larks")
  delay: Int? = if figure > 0 { figure } else { none }
  change = larks.typing(member, [(names[Int(at)], delay)])
  _ = member.send(Server.figures.save_to_all(larks.id, 1, change))
  member.send(Server.membership.leave(larks.id, Seen.of(true)))
}

fn send(owls: TestGroup, old_screen: Seen<DeskTerms>, step: Step) {
  clients = [copy owls.ann, copy owls.bo, copy owls.cy]
  match step {
    :enter(player, at, figure) =>
      owls.enter(clients[Int(player)], [(names[Int(at)], if figure > 0 { figure } else { none })])
    :save_to_all(player, at, figure) => save_from_new_group(owls, clients[Int(player)], at, figure)
    :offer(at) => owls.offer(names[Int(at)])
    :agree(player) => owls.agree(clients[Int(player)])
    :take_back(player) => owls.take_back(clients[Int(player)])
    :accept(player) => owls.accept(clients[Int(player)])
    :all_agree_and_accept | :look => {}
    :press(button) => press(owls, button, owls.at_desk())
    :press_on_old_screen(button) => press(owls, button, old_screen)
    :start_while_disabled(player) => {
      (seen, id) = (owls.at_desk(), id_of(owls.report(), player.name))
      owls.admin.send(Server.people.set_disabled(id, true))
      press(owls, :start, seen)
    }
  }
}

// Being disabled signed them out.
fn enable(edit owls: TestGroup, player: Player) {
  id = id_of(owls.admin.send(Server.desk.review(owls.id)), player.name)
  owls.admin.send(Server.people.set_disabled(id, false))
  match player {
    :ann => owls.ann = signed_in("ann")
    :bo => owls.bo = signed_in("bo")
    :cy => owls.cy = signed_in("cy")
  }

  owls.captain = owls.ann
}

test "the server allows just the steps that the model does" (steps: [Step; 48]) with scenarios {
  set_time_limit(5m)
  play(() => {
    var owls = three_owls_without_figures()
    var model = Model {}
    for player in Player.all {
      for at in Location.all {
        send(owls, owls.at_desk(), :enter(player, at, model.figures[Int(player)][Int(at)]))
      }
    }

    owls.advance(to: :offered)
    var old_screen = owls.at_desk()
    for step in steps.flat_map(it => parts(it)) {
      if model.apply(step) {
        send(owls, old_screen, step)
      } else if step is :press_on_old_screen(_) and model.is_screen_old() {
        expect send(owls, old_screen, step) fails e and e.code == "changed_elsewhere"
      } else {
        expect send(owls, old_screen, step) fails e and e.kind is :invalid
      }

      if step is :start_while_disabled(player) { enable(edit owls, player) }
      if model.looked_at == model.now { old_screen = owls.at_desk() }
      group = owls.report()
      expect group.home.name == names[Int(model.home)]
      expect group.handover.is_moving == model.is_moving()
      expect group.players.map(
        it => names.map(name => Int(it.delays.get(owls.server_ids[name]) else 0))
      ) == model.figures
      expect owls.moves_to_make().is_empty() != model.is_accepted()
    }
  })
}
