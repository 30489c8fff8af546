// Plays generated histories against the real server, and against a plain model of the brief's rule.
// The model keeps no list of who has agreed. It notes when each thing last happened, and compares.
import calls { Seen }
import server/scenarios
import ./agreement { agree }
import ./main { play }
import ./moves { send_offer }
import ./moving { carry_out }
import ./owls { Owls, owls_without_figures }
import ./requests

type Player = ann | bo | cy
type Location = london | dallas | lisbon

// Few values, so that ties are common. 0 clears a figure.
type Figure = Int where 0 <= it <= 3

type Step =
  | enter(Player, Location, Figure)
  | offer(Location)
  | agree(Player)
  | take_back(Player)
  | accept(Player)

const names: List<Text> = ["London", "Dallas", "Lisbon"]

type Model {
  figures: List<List<Int>> = [[1, 2, 3], [2, 3, 1], [3, 2, 1]],  // by player, and then by location
  home: Location = :london,
  offered: Location? = some(:dallas),
  now: Int = 0,
  changed_at: Int = 0,  // when a figure or the offer last changed
  agreed_at: List<Int> = [0, 0, 0],
}

fn Model.is_known(self, at: Location) -> Bool { @figures.all(row => row[Int(at)] > 0) }

fn Model.is_slowed(self, player: Player, at: Location) -> Bool {
  row = @figures[Int(player)]
  row[Int(at)] > row[Int(@home)] > 0
}

// Returns whether the step is allowed.
fn Model.apply(edit self, step: Step) -> Bool {
  @now += 1
  match step {
    :enter(player, at, figure) => {
      if @figures[Int(player)][Int(at)] != figure { @changed_at = @now }
      @figures[Int(player)][Int(at)] = figure
    }
    :offer(at) => {
      if at == @home or not @is_known(at) or not @is_known(@home) { return false }
      (@offered, @changed_at) = (some(at), @now)
    }
    :agree(player) => {
      to = @offered else return false
      if not @is_slowed(player, to) or not @is_known(to) or not @is_known(@home) { return false }
      @agreed_at[Int(player)] = @now
    }
    :take_back(player) => {
      if @offered is none { return false }
      @agreed_at[Int(player)] = 0
    }
    :accept(_) => {
      to = @offered else return false
      if not @is_known(to) or not @is_known(@home) { return false }
      if Player.all.any(it => @is_slowed(it, to) and @agreed_at[Int(it)] <= @changed_at) {
        return false
      }

      (@home, @offered) = (to, none)
    }
  }

  true
}

fn send(owls: Owls, step: Step) {
  clients = [copy owls.ann, copy owls.bo, copy owls.cy]
  match step {
    :enter(player, at, figure) =>
      owls.enter(clients[Int(player)], [(names[Int(at)], if figure > 0 { figure } else { none })])
    :offer(at) => send_offer(owls, names[Int(at)])
    :agree(player) => agree(owls, clients[Int(player)])
    :take_back(player) => clients[Int(player)].send(Server.requests.take_back(owls.id))
    :accept(player) => {
      clients[Int(player)].send(Server.requests.accept(Seen.of(owls.report().terms)))
      carry_out(owls)
      owls.ann.send(Server.requests.ask(owls.id, "Again, so that the history can go on."))
    }
  }
}

test "the server allows just the steps that the model does" (steps: [Step; 24]) with scenarios {
  set_time_limit(5m)
  play(() => {
    owls = owls_without_figures()
    var model = Model {}
    for player in Player.all {
      for at in Location.all {
        send(owls, :enter(player, at, model.figures[Int(player)][Int(at)]))
      }
    }

    owls.ann.send(Server.requests.ask(owls.id, "Please"))
    send_offer(owls, "Dallas")
    for step in steps {
      if model.apply(step) {
        send(owls, step)
      } else {
        expect send(owls, step) fails e and e.kind is :invalid
      }

      expect owls.report().home.name == names[Int(model.home)]
    }
  })
}
