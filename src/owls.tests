// The group that most scenes use. Its figures are chosen so that a likely mistake, such as ranking
// by the average or leaving out the gap, gives a different answer.
//
//                      ann    bo    cy    worst   gap
//   Virginia            90    30   130      130   100
//   Dallas             120    50   130      130    80
//   London (home)       15    90   210      210   195
//   Lisbon              35    50   150      150   115    the best average
//   Tokyo              240   170     -   unranked
import ./groups
import ./scenes/accounts { joined, signed_in }
import ./scenes/steps { TestGroup, add_friend, add_server }

pub fn owls_without_figures() -> TestGroup {
  (admin, ann) = (signed_in("admin"), joined("ann"))
  var server_ids = Map<Text, Text>()
  for name in ["London", "Virginia", "Dallas", "Lisbon", "Tokyo"] {
    server_ids[name] = add_server(admin, name)
  }

  id = ann.send(Server.groups.start("Owls", server_ids["London"], "Leeds"))
  (bo, cy) = (add_friend(ann, id, "bo", "Boston"), add_friend(ann, id, "cy", "Lima"))
  TestGroup { id, captain: ann, admin, ann, bo, cy, server_ids }
}

pub fn owls_with_figures() -> TestGroup {
  owls = owls_without_figures()
  owls.enter(owls.ann, [
    ("Virginia", 90), ("Dallas", 120), ("London", 15), ("Lisbon", 35), ("Tokyo", 240),
  ])
  owls.enter(owls.bo, [
    ("Virginia", 30), ("Dallas", 50), ("London", 90), ("Lisbon", 50), ("Tokyo", 170),
  ])
  owls.enter(owls.cy, [("Virginia", 130), ("Dallas", 130), ("London", 210), ("Lisbon", 150)])
  owls
}
