// The steps that people take in a scene, without a browser. Each sends what the page would, from a
// screen that's up to date. For a press from an old screen, keep a call to `Server` and send it
// later.
import calls { Edit, ExportCall, Seen }
import server/scenarios { TestClient }
import ../desk
import ../figures { Sheet }
import ../groups { Settings }
import ../history
import ../membership
import ../move_list
import ../moving
import ../progress { DeskTerms }
import ../receipts { Receipt }
import ../removals
import ../report { Report }
import ../requests
import ../servers { Details }
import ./accounts { joined }

// One of a scene's groups, along with the scene's people, who needn't all be in it. The admin is
// its engineer, and is "Admin" on the screen. The steps read the group from its captain's screen.
pub data TestGroup {
  id: Text,
  captain: TestClient,
  admin: TestClient,
  ann: TestClient,
  bo: TestClient,
  cy: TestClient,
  server_ids: Map<Text, Text>,  // by name
}

// This is for a group whose captain is Ann.
pub fn TestGroup.new(
  id: Str,
  admin: TestClient,
  ann: TestClient,
  bo: TestClient,
  cy: TestClient,
  server_ids: Map<Text, Text>,
) -> TestGroup {
  TestGroup { id, captain: ann, admin, ann, bo, cy, server_ids }
}

// ## Reading

pub fn TestGroup.report(self) -> Report { @captain.send(Server.groups.show(@id)) }

// What an engineer who opens the group's screen now would see.
pub fn TestGroup.at_desk(self) -> Seen<DeskTerms> {
  Report { terms, handover, .. } = @report()
  Seen.of(DeskTerms { terms, handover })
}

// The newest page of its history, newest first.
pub fn TestGroup.lines(self) -> List<Text> {
  @captain.send(Server.history.page(@id, "")).items.map(it => "{it.author} {it.action}")
}

pub fn TestGroup.invite_code(self) -> Text { @captain.send(Server.membership.invite_code(@id)) }

// The name of the member whose acceptance stands.
pub fn TestGroup.accepted_by(self) -> Text? {
  some(:offered(offer)) = @report().progress?.status else return none
  offer.accepted?.by
}

// What a member's form has for London, Dallas and Tokyo, as in "180 - 150".
pub fn TestGroup.figures_of(self, member: TestClient) -> Text {
  sheet = member.send(Server.figures.mine(@id))
  names: List<Text> = ["London", "Dallas", "Tokyo"]
  names
    .map(name => {
      delay = sheet.figures.first_where(it => it.server_name == name)?.delay else return "-"
      "{delay}"
    })
    .join(" ")
}

pub fn TestGroup.anns_figures(self) -> Text { @figures_of(@ann) }

// The removed players whom the engineer's screen names.
pub fn TestGroup.removed_names(self) -> List<Text> {
  @admin.send(Server.removals.since_move(@id)).map(it => it.name)
}

// The names of all the groups in the desk's list of moves.
pub fn TestGroup.moves_to_make(self) -> List<Text> {
  @admin.send(Server.move_list.all()).map(it => it.group)
}

pub fn id_of(group: Report, name: Str) -> Text {
  group.players.first_where(player => player.name == name)?.id else panic("not in the group")
}

// ## Servers

pub fn add_server(engineer: TestClient, name: Str) -> Text {
  engineer.send(Server.servers.add(Details { name }))
}

// Returns their ids, by name.
pub fn add_servers(engineer: TestClient, names: [Text]) -> Map<Text, Text> {
  Map.of(names, name => (name, add_server(engineer, name)))
}

pub fn retire(engineer: TestClient, id: Str, is_retired: Bool = true) {
  saved = engineer.send(Server.servers.managed()).first_where(it => it.id == id)?.details else never
  _ = engineer.send(Server.servers.update(id, Edit.of(saved, Details { ..saved, is_retired })))
}

pub fn TestGroup.retire(self, server: Str, is_retired: Bool = true) {
  retire(@admin, @server_ids[server], is_retired)
}

// ## Members

// Starts another group in the same scene.
pub fn TestGroup.start_another(
  self,
  captain: TestClient,
  name: Str,
  on: Str = "London",
  place: Str = "Somewhere",
) -> TestGroup {
  TestGroup { ..self, id: captain.send(Server.groups.start(name, @server_ids[on], place)), captain }
}

// Gives someone an account, and has them join by the link that `member` has.
pub fn add_friend(member: TestClient, id: Str, name: Str, place: Str = "Somewhere") -> TestClient {
  friend = joined(name)
  join_by_link(friend, member.send(Server.membership.invite_code(id)), place)
  friend
}

// Opens an invitation, and joins.
pub fn join_by_link(player: TestClient, code: Str, place: Str) {
  shown = player.send(Server.membership.invitation(code))
  _ = player.send(Server.membership.join(code, Seen.of(shown.home.id), place))
}

pub fn TestGroup.join(self, player: TestClient, place: Str) {
  join_by_link(player, @invite_code(), place)
}

// This is for a member who isn't the last.
pub fn TestGroup.leave(self, member: TestClient) {
  member.send(Server.membership.leave(@id, Seen.of(false)))
}

pub fn TestGroup.remove(self, name: Str) {
  @captain.send(Server.membership.remove(@id, id_of(@report(), name)))
}

// ## The group's server

pub fn TestGroup.correct(self, member: TestClient, server: Str) {
  group = member.send(Server.groups.show(@id))
  saved = Settings { name: group.name, home_id: group.home.id }
  corrected = Settings { ..saved, home_id: @server_ids[server] }
  _ = member.send(Server.groups.update(@id, Edit.of(saved, corrected)))
}

pub fn TestGroup.confirm(self, member: TestClient, server: Str) {
  member.send(Server.groups.confirm(@id, Seen.of(@server_ids[server])))
}

// ## Figures

// Saves some of a member's figures, by their servers' names.
pub fn TestGroup.enter(self, member: TestClient, delays: [(Str, Int?)]) {
  _ = member.send(Server.figures.save(@id, @typing(member, delays)))
}

// A member's form as it is now, and with these figures typed in.
pub fn TestGroup.typing(self, member: TestClient, delays: [(Str, Int?)]) -> Edit<Sheet> {
  was = member.send(Server.figures.mine(@id))
  Edit.of(was, with_delays(was, delays))
}

pub fn with_delays(take sheet: Sheet, delays: [(Str, Int?)]) -> Sheet {
  for (name, delay) in delays {
    for edit figure in sheet.figures {
      if figure.server_name == name { figure.delay = delay }
    }
  }

  sheet
}

// Ann types these in her form for this group, and presses "Save to all my groups".
pub fn TestGroup.save_to_all(self, delays: [(Str, Int?)] = []) -> Receipt {
  send_to_all(@ann, @pressing(delays))
}

// That same press, to send later.
pub fn TestGroup.pressing(
  self,
  delays: [(Str, Int?)] = [],
  press_id: Int = 1,
) -> ExportCall<Sheet> {
  Server.figures.save_to_all(@id, press_id, @typing(@ann, delays))
}

pub fn send_to_all(member: TestClient, press: ExportCall<Sheet>) -> Receipt {
  _ = member.send(press)
  receipt_of(member)
}

pub fn receipt_of(member: TestClient, press_id: Int = 1) -> Receipt {
  member.send(Server.receipts.of_press(press_id)) else panic("that press has no receipt")
}

// ## A member's steps in a request

pub fn TestGroup.ask(self, member: TestClient, complaint: Str = "Please") {
  member.send(Server.requests.ask(@id, complaint))
}

pub fn TestGroup.withdraw(self, member: TestClient) {
  member.send(Server.requests.withdraw(Seen.of(@report().terms.step)))
}

pub fn TestGroup.turn_down(self, member: TestClient) {
  member.send(Server.requests.turn_down(Seen.of(@report().terms.step)))
}

pub fn TestGroup.agree(self, member: TestClient) {
  member.send(Server.requests.agree(Seen.of(member.send(Server.groups.show(@id)).terms)))
}

pub fn TestGroup.take_back(self, member: TestClient) { member.send(Server.requests.take_back(@id)) }

pub fn TestGroup.accept(self, member: TestClient) {
  member.send(Server.requests.accept(Seen.of(@report().terms)))
}

// ## The admin's steps in a request

pub fn TestGroup.offer(self, server: Str) {
  @admin.send(Server.desk.offer(@at_desk(), @server_ids[server], ""))
}

pub fn TestGroup.decline(self, reason: Str) { @admin.send(Server.desk.decline(@at_desk(), reason)) }

pub fn TestGroup.start_move(self) { @admin.send(Server.moving.start(@at_desk())) }

pub fn TestGroup.mark_done(self) { @admin.send(Server.moving.mark_done(@at_desk())) }

pub fn TestGroup.mark_failed(self, reason: Str) {
  @admin.send(Server.moving.mark_failed(@at_desk(), reason))
}

// Sees the accepted move through.
pub fn TestGroup.carry_out(self) {
  @start_move()
  @mark_done()
}

// ## Several steps at once

// How far a request has got, in order.
pub type Milestone = no_request | asked | offered | agreed | accepted | moving | moved

// Takes each step after `from`, as far as `to`. The captain asks and accepts, and only those in
// `agreeing` agree.
pub fn TestGroup.advance(
  self,
  from: Milestone = :no_request,
  to: Milestone = :moved,
  server: Str = "Dallas",
  agreeing: [TestClient] = [],
) {
  for next in Milestone.all.filter(it => Int(from) < Int(it) <= Int(to)) {
    match next {
      :no_request => {}
      :asked => @ask(@captain)
      :offered => @offer(server)
      :agreed => for member in agreeing { @agree(member) }
      :accepted => @accept(@captain)
      :moving => @start_move()
      :moved => @mark_done()
    }
  }
}
