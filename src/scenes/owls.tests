// The groups that scenes begin with. Ann is the Owls' captain, and they're on London. Pass a
// Milestone to begin with their request for Dallas that far along, as in `two_owls(:accepted)`.
import ../groups
import ./accounts { joined, signed_in }
import ./steps { Milestone, TestGroup, add_servers }

// ## Three Owls
// Their figures are chosen so that a likely mistake, such as ranking by the average or leaving out
// the gap, gives a different answer. Dallas slows only Ann.
//
//                      ann    bo    cy    worst   gap
//   Virginia            90    30   130      130   100
//   Dallas             120    50   130      130    80
//   London (home)       15    90   210      210   195
//   Lisbon              35    50   150      150   115    the best average
//   Tokyo              240   170     -   unranked

pub fn three_owls_without_figures() -> TestGroup {
  owls = anns_owls(["London", "Virginia", "Dallas", "Lisbon", "Tokyo"])
  owls.join(owls.bo, "Boston")
  owls.join(owls.cy, "Lima")
  owls
}

// It's Cy who asks.
pub fn three_owls(milestone: Milestone = :no_request) -> TestGroup {
  owls = three_owls_without_figures()
  owls.enter(owls.ann, [
    ("Virginia", 90), ("Dallas", 120), ("London", 15), ("Lisbon", 35), ("Tokyo", 240),
  ])
  owls.enter(owls.bo, [
    ("Virginia", 30), ("Dallas", 50), ("London", 90), ("Lisbon", 50), ("Tokyo", 170),
  ])
  owls.enter(owls.cy, [("Virginia", 130), ("Dallas", 130), ("London", 210), ("Lisbon", 150)])
  if milestone is :no_request { return owls }
  owls.ask(owls.cy, "I lag in every fight.")
  owls.advance(from: :asked, to: milestone, agreeing: [owls.ann])
  owls
}

// ## Two Owls, and the Larks
// Cy isn't in these Owls. Dallas slows Bo down by 105 ms, but from Tokyo it would slow nobody.
//
//                   London   Dallas   Tokyo
//   Owls    ann        200       40     150
//           bo          15      120     240
//   Larks   cy          30      100     220
//           ann        180        -     150

pub fn two_owls(milestone: Milestone = :no_request) -> TestGroup {
  owls = anns_owls(["London", "Dallas", "Tokyo"])
  owls.join(owls.bo, "Boston")
  owls.enter(owls.ann, [("London", 200), ("Dallas", 40), ("Tokyo", 150)])
  owls.enter(owls.bo, [("London", 15), ("Dallas", 120), ("Tokyo", 240)])
  owls.advance(to: milestone, agreeing: [owls.bo])
  owls
}

// The Larks are on London too, and have never asked. Cy is their captain.
pub fn owls_and_larks(milestone: Milestone = :no_request) -> (TestGroup, TestGroup) {
  owls = two_owls(milestone)
  larks = owls.start_another(owls.cy, "Larks", place: "Cairo")
  larks.join(owls.ann, "Texas")
  larks.enter(owls.ann, [("London", 180), ("Tokyo", 150)])
  larks.enter(owls.cy, [("London", 30), ("Dallas", 100), ("Tokyo", 220)])
  (owls, larks)
}

// ## Ann alone

// Another group of Ann's, with only her in it, and an offer of Tokyo.
pub fn alone_with_offer(owls: TestGroup, name: Str) -> TestGroup {
  group = owls.start_another(owls.ann, name)
  group.enter(owls.ann, [("London", 200), ("Tokyo", 150)])
  group.advance(to: :offered, server: "Tokyo")
  group
}

// Everyone has an account, and Ann has started the Owls.
fn anns_owls(server_names: [Text]) -> TestGroup {
  (admin, ann) = (signed_in("admin"), joined("ann"))
  server_ids = add_servers(admin, server_names)
  id = ann.send(Server.groups.start("Owls", server_ids["London"], "Leeds"))
  TestGroup(id, admin, ann, joined("bo"), joined("cy"), server_ids)
}
