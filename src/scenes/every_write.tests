// For the tests of access and privacy, which can only try a call that they've seen go through.
// These take a group on London, with Ann and Bo in it, that could move to Tokyo.
import calls { Edit }
import server/scenarios { TestClient }
import ../groups { Settings }
import ./accounts { reset_a_password }
import ./steps { TestGroup, add_friend }

// Has a player send the writes that two_worlds can't find arguments for.
pub fn make_every_write(player: TestClient, engineer: TestClient, server_ids: Map<Text, Text>) {
  id = player.send(Server.groups.start("Owls", server_ids["London"], "Leeds"))
  friend = add_friend(player, id, "friend")
  group = TestGroup(id, engineer, player, friend, player, server_ids)
  go_through_every_step(group, "We lag.")
  group.remove("friend")
  reset_a_password(player, "spare")
}

// Sends each call that only works at one step of a request. It leaves the group with one that's
// open.
pub fn go_through_every_step(group: TestGroup, complaint: Str) {
  ann = group.ann
  prepare_and_ask(group, complaint)
  group.withdraw(ann)
  group.ask(ann, complaint)
  group.decline("No.")
  group.ask(ann, complaint)
  group.offer("Tokyo")
  group.turn_down(ann)
  group.offer("Tokyo")
  group.agree(ann)
  group.take_back(ann)
  group.agree(ann)
  group.accept(ann)
  group.start_move()
  group.mark_failed("It timed out.")
  group.advance(from: :asked, to: :moved, server: "Tokyo", agreeing: [ann])
  group.ask(ann, complaint)
}

// Sends the writes that come before a request, and then asks.
pub fn prepare_and_ask(group: TestGroup, complaint: Str) {
  TestGroup { id, ann, bo, .. } = group
  settings = Settings { name: group.report().name, home_id: group.server_ids["London"] }
  _ = ann.send(Server.groups.update(id, Edit.of(settings, Settings {
    ..settings,
    name: "{settings.name} FC",
  })))

  group.confirm(bo, "London")
  group.enter(ann, [("London", 10), ("Tokyo", 20)])
  group.enter(bo, [("London", 30), ("Tokyo", 20)])
  _ = group.save_to_all([("London", 11)])
  group.ask(ann, complaint)
}
