// What the tests of several modules share.
import ./list_format
import ./places

// Usernames for tests to draw from.
pub table User | text: Str {
  alice        | "alice"
  capital      | "Alice"
  dotted       | "alice.b"
  nancy        | "nancy"
  accented     | "zoë"
  foreign      | "émile"
  service      | "_svc"
  hex          | "face"
  invented     | "cora.stanton"
}

// Returns one of the choices for each drawn number.
pub fn picked(picks: [u8], choices: [Text]) -> List<Text> {
  picks.map(pick => choices[Int(pick) % choices.size])
}

pub fn spelled(picks: [u8], pieces: [Text]) -> Text { picked(picks, pieces).join("") }

// Commas part the list's entries. Each example has ⟨⟩ around a label that is replaced, and «»
// around anything else that is.
pub fn expect_places(entries: Str, examples: Str) {
  list = list_format.read(entries.replace(", ", "\n"))
  for example in examples.lines() {
    line = example.replace("«", "").replace("»", "").replace("⟨", "").replace("⟩", "")
    var marked = "", at = 0
    for place in places.find_all(list, line) {
      (open, close) = if place.original is :name(:label, _) { ("⟨", "⟩") } else { ("«", "»") }
      marked.add("{line[at..place.start]}{open}{line[place.start..place.end]}{close}")
      at = place.end
    }

    expect marked + line[at..] == example
  }
}
