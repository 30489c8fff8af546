// Confirming which server a group is on.
import calls { Edit, Seen }
import server/scenarios { TestClient }
import ./account { joined, signed_in }
import ./desk
import ./groups { Settings }
import ./main { play }
import ./membership { add_friend }
import ./moves { send_offer }
import ./owls { Owls }
import ./requests
import ./servers { add_server }

// Just Ann and Bo, on London, and `cy` isn't a member. Dallas slows Bo down by 105 ms, but from
// Tokyo it would slow nobody.
pub fn two_owls() -> Owls {
  (eve, ann) = (signed_in("admin"), joined("ann"))
  names: List<Text> = ["London", "Dallas", "Tokyo"]
  server_ids = Map.of(names, name => (name, add_server(eve, name)))
  id = ann.send(Server.groups.start("Owls", server_ids["London"], "Lima"))
  owls = Owls { id, eve, ann, bo: add_friend(ann, id, "bo"), cy: joined("cy"), server_ids }
  owls.enter(owls.ann, [("London", 200), ("Dallas", 40), ("Tokyo", 150)])
  owls.enter(owls.bo, [("London", 15), ("Dallas", 120), ("Tokyo", 240)])
  owls
}

pub fn correct(owls: Owls, captain: TestClient, server: Str) {
  group = captain.send(Server.groups.show(owls.id))
  saved = Settings { name: group.name, home_id: group.home.id }
  corrected = Settings { ..saved, home_id: owls.server_ids[server] }
  _ = captain.send(Server.groups.update(owls.id, Edit.of(saved, corrected)))
}

fn move_alone(owls: Owls) {
  owls.ann.send(Server.requests.ask(owls.id, "Please"))
  send_offer(owls, "Dallas")
  owls.ann.send(Server.requests.accept(Seen.of(owls.report().terms)))
}

test "a captain can't get round someone's agreement by correcting the server" with scenarios {
  play(() => {
    owls = two_owls()
    correct(owls, owls.ann, "Tokyo")
    expect move_alone(owls) fails e and e.kind is :invalid
    expect owls.report().home.name == "Tokyo"
  })
}
