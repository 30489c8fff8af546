// The group that most scenes use. Its figures are chosen so that a likely mistake, such as ranking
// by the average or leaving out the gap, gives a different answer.
//
//                      ann    bo    cy    worst   gap
//   Virginia            90    30   130      130   100
//   Dallas             120    50   130      130    80
//   London (home)       15    90   210      210   195
//   Lisbon              35    50   150      150   115    the best average
//   Tokyo              240   170     -   unranked
import calls { Edit, Seen }
import server/scenarios { TestClient }
import ./figures { Sheet }
import ./groups
import ./membership { add_friend }
import ./progress { DeskTerms }
import ./report { Report }
import ./scenes/accounts { joined, signed_in }
import ./servers { add_server }

// One of a scene's groups, and the scene's people. The admin is its engineer, and is "Admin" on the
// screen.
pub data TestGroup {
  id: Text,
  admin: TestClient,
  ann: TestClient,
  bo: TestClient,
  cy: TestClient,
  server_ids: Map<Text, Text>,
}

pub fn owls_without_figures() -> TestGroup {
  (admin, ann) = (signed_in("admin"), joined("ann"))
  var server_ids = Map<Text, Text>()
  for name in ["London", "Virginia", "Dallas", "Lisbon", "Tokyo"] {
    server_ids[name] = add_server(admin, name)
  }

  id = ann.send(Server.groups.start("Owls", server_ids["London"], "Leeds"))
  (bo, cy) = (add_friend(ann, id, "bo", "Boston"), add_friend(ann, id, "cy", "Lima"))
  TestGroup { id, admin, ann, bo, cy, server_ids }
}

pub fn owls_with_figures() -> TestGroup {
  owls = owls_without_figures()
  owls.enter(owls.ann, [
    ("Virginia", 90), ("Dallas", 120), ("London", 15), ("Lisbon", 35), ("Tokyo", 240),
  ])
  owls.enter(owls.bo, [
    ("Virginia", 30), ("Dallas", 50), ("London", 90), ("Lisbon", 50), ("Tokyo", 170),
  ])
  owls.enter(owls.cy, [("Virginia", 130), ("Dallas", 130), ("London", 210), ("Lisbon", 150)])
  owls
}

// Saves some of a member's figures, by their servers' names.
pub fn TestGroup.enter(self, member: TestClient, delays: [(Str, Int?)]) {
  saved = member.send(Server.figures.mine(@id))
  _ = member.send(Server.figures.save(@id, Edit.of(saved, with_delays(saved, delays))))
}

pub fn with_delays(take sheet: Sheet, delays: [(Str, Int?)]) -> Sheet {
  for (name, delay) in delays {
    for edit figure in sheet.figures {
      if figure.server_name == name { figure.delay = delay }
    }
  }

  sheet
}

pub fn TestGroup.report(self) -> Report { @ann.send(Server.groups.show(@id)) }

// What an engineer who opens the group's screen now would see.
pub fn TestGroup.at_desk(self) -> Seen<DeskTerms> {
  Report { terms, handover, .. } = @report()
  Seen.of(DeskTerms { terms, handover })
}
