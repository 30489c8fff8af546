// Reading the mail that a scene has sent.
import server/scenarios { Checkpoint, becomes_true, last_as_reply, wait }

// Returns the code in the newest mail to them, which starts with that or with a link that ends in
// it.
pub fn mailed_code(name: Str, since: Checkpoint) -> Text {
  to_them: Text = "MAIL {name.lower_ascii()}@example.com"
  expect becomes_true(20s, () => not since.outgoing_calls(to_them).is_empty())
  line = copy last_as_reply(since.outgoing_calls(to_them)).body.lines()[0]
  Text(line.cut('#').1 else line)
}

// Who has been sent a mail that says `words`, once for each mail.
pub fn told(since: Checkpoint, words: Str) -> List<Text> {
  wait(1m)
  names: List<Text> = ["ann", "bo", "cy", "admin", "fay"]
  names.flat_map(name => {
    since.outgoing_calls("MAIL {name}@example.com")
      .filter(it => it.body.contains(words))
      .map(_ => copy name)
  })
}
