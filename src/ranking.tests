import ./group { Member }

const server_ids: List<Text> = ["a", "b", "c"]

// Each row is one member's figures for the three servers, where 0 is a blank.
fn group_of(rows: [(Int, Int, Int)]) -> Group {
  var members = Map<Text, Member>()
  for number, (a, b, c) in rows {
    var member = Member { place: "Somewhere" }
    for i, figure in [a, b, c] {
      if Delay.of(figure) is some(delay) { member.delays[server_ids[i]] = delay }
    }

    members["{number}"] = member
  }

  Group { name: "Owls", captain_id: "0", home_id: "a", invite_code: "", members }
}

// Each ranked server with its place, as in "1b 2a".
fn ranked(rows: [(Int, Int, Int)]) -> Text {
  ranking = rank(group_of(rows), server_ids)
  ranking.map(it => "{place_of(it, ranking)}{it.server_id}").join(" ")
}

test "the worst delay decides, and not the average or the gap" {
  expect ranked([(10, 99, 101), (100, 90, 101), (10, 90, 101)]) == "1b 2a 3c"
}

test "the gap settles a tie on the worst delay" {
  expect ranked([(10, 70, 40), (100, 100, 100)]) == "1b 2c 3a"
}

test "servers that tie on both share a place" {
  expect ranked([(90, 50, 20), (90, 20, 50)]) == "1b 1c 3a"
}

test "one missing figure leaves a server unranked, however good the rest are" {
  expect ranked([(1, 200, 0), (0, 300, 0)]) == "1b"
  expect ranked([]) == ""
}

test "a player who is alone has no gap" {
  expect ranked([(9_999, 1, 50)]) == "1b 2c 3a"
  expect score(group_of([(9_999, 1, 50)]), "a")?.gap() == 0
}

// Few values, so that ties and blanks are common.
type Small = Int where 0 <= it <= 4

test "the ranking matches one that tries each worst delay and gap in turn" (
  figures: List<(Small, Small, Small)>,
) {
  rows = figures[..min(figures.size, 4)].map(((a, b, c)) => (Int(a), Int(b), Int(c)))
  columns = [
    rows.map(row => row.0).sorted(),
    rows.map(row => row.1).sorted(),
    rows.map(row => row.2).sorted(),
  ]
  var expected = List<Text>()
  for worst in 1..=4 {
    for gap in 0..worst {
      place = expected.size + 1
      for i, column in columns {
        if column.last() == worst and column.first() == worst - gap {
          expected.push("{place}{server_ids[i]}")
        }
      }
    }
  }

  expect ranked(rows) == expected.join(" ")
}
