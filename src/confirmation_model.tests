// Plays generated histories of corrections, confirmations and members coming and going, against the
// real server and a plain model. The model notes when each thing last happened, and compares.
// Every figure is the same, so no move needs an agreement. model.tests covers those.
import calls { Seen }
import server/scenarios { TestClient }
import ./main { play }
import ./membership
import ./scenes/owls { three_owls_without_figures }
import ./scenes/steps { TestGroup, id_of }

type Player = ann | bo | cy

table Location | title: Str {
  london       | "London"
  dallas       | "Dallas"
}

// A Location in a confirmation or a join is the one that was on the player's screen.
type Step =
  | correct
  | confirm(Player, Location)
  | join(Player, Location)
  | leave(Player)
  | remove(Player)
  | ask
  | withdraw
  | move

type Model {
  members: List<Player> = [:ann, :bo, :cy],  // The first is the captain.
  home: Location = :london,
  is_asking: Bool = false,
  now: Int = 0,
  corrected_at: Int = 0,
  moved_at: Int = 0,
  confirmed_at: List<Int> = [0, 0, 0],  // by player
  removed_at: List<Int> = [0, 0, 0],
}

fn Model.elsewhere(self) -> Location {
  if @home is :london { :dallas } else { :london }
}

fn Model.unconfirmed(self) -> List<Player> {
  @members.filter(it => @confirmed_at[Int(it)] < @corrected_at)
}

fn Model.removed(self) -> List<Player> {
  Player.all
    .filter(it => @removed_at[Int(it)] > @moved_at and not @members.has(it))
    .sorted_by(it => -@removed_at[Int(it)])
}

// Returns whether the step is allowed.
fn Model.apply(edit self, step: Step) -> Bool {
  @now += 1
  match step {
    :correct => {
      if @is_asking { return false }
      (@home, @corrected_at) = (@elsewhere(), @now)
      @confirmed_at[Int(@members[0])] = @now
    }
    :confirm(player, shown) => {
      if not @members.has(player) or shown != @home { return false }
      @confirmed_at[Int(player)] = @now
    }
    :join(player, shown) => {
      if @members.has(player) { return true }
      if shown != @home { return false }
      @members.push(player)
      @confirmed_at[Int(player)] = @now
    }
    :leave(player) => {
      if not @members.has(player) or @members.size == 1 { return false }
      @members.retain(it => it != player)
    }
    :remove(player) => {
      if not @members[1..].has(player) { return false }
      @members.retain(it => it != player)
      @removed_at[Int(player)] = @now
    }
    :ask => {
      if @is_asking or not @unconfirmed().is_empty() { return false }
      @is_asking = true
    }
    :withdraw => {
      if not @is_asking { return false }
      @is_asking = false
    }
    :move => {
      if not @is_asking { return false }
      (@home, @is_asking, @moved_at) = (@elsewhere(), false, @now)
    }
  }

  true
}

fn client(owls: TestGroup, player: Player) -> TestClient {
  match player {
    :ann => owls.ann
    :bo => owls.bo
    :cy => owls.cy
  }
}

fn enter_figures(owls: TestGroup, player: Player) {
  owls.enter(client(owls, player), [("London", 50), ("Dallas", 50)])
}

fn captained(owls: TestGroup, model: Model) -> TestGroup {
  TestGroup { ..owls, captain: client(owls, model.members[0]) }
}

fn send(owls: TestGroup, before: Model, player_ids: [Text], step: Step) {
  group = captained(owls, before)
  (id, captain) = (owls.id, group.captain)
  match step {
    :correct => group.correct(captain, before.elsewhere().title)
    :confirm(player, shown) => group.confirm(client(owls, player), shown.title)
    :join(player, shown) => {
      code = group.invite_code()
      _ = client(owls, player)
        .send(Server.membership.join(code, Seen.of(owls.server_ids[shown.title]), "Oslo"))
      enter_figures(owls, player)
    }
    :leave(player) => group.leave(client(owls, player))
    :remove(player) => captain.send(Server.membership.remove(id, player_ids[Int(player)]))
    :ask => group.ask(captain)
    :withdraw => group.withdraw(captain)
    :move => group.advance(from: :asked, to: :moved, server: before.elsewhere().title)
  }
}

fn names(players: [Player]) -> List<Text> { players.map(it => Text(it.name)) }

test "the server waits for, and names, just those whom the model does" (steps: [Step; 24])
    with scenarios {
  set_time_limit(5m)
  play(() => {
    owls = three_owls_without_figures()
    player_ids = Player.all.map(it => id_of(owls.report(), it.name))
    for player in Player.all { enter_figures(owls, player) }
    var model = Model {}
    for step in steps {
      before = copy model
      if model.apply(step) {
        send(owls, before, player_ids, step)
      } else {
        expect send(owls, before, player_ids, step) fails e
          and (e.kind is :invalid | :not_found or e.code == "changed_elsewhere")
      }

      group = captained(owls, model).report()
      expect group.home.name == model.home.title
      expect group.players.filter(it => it.is_captain).map(it => it.name)
        == names(model.members[..1])
      expect group.players.filter(it => not it.has_confirmed).map(it => it.name)
        == names(model.unconfirmed())
      expect (group.correction is none) == model.unconfirmed().is_empty()
      if model.is_asking { expect owls.removed_names() == names(model.removed()) }
    }
  })
}
