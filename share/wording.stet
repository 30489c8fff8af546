// Wording that the server and the page share.

// As in "Ann", "Ann and Bo" or "Ann, Bo and Cy".
pub fn names(all: [Text]) -> Text {
  last = all.last() else return "nobody"
  if all.size == 1 { last } else { "{all[..all.size - 1].join(", ")} and {last}" }
}

expect names(["Ann"]) == "Ann" and names(["Ann", "Bo", "Cy"]) == "Ann, Bo and Cy"
