import ./helpers { spelled }
import ./tokens

// Returns each entry that the text begins with, as the list first spelled it.
fn found(list: Str, text: Str) -> List<Text> {
  names = read(list)
  names.matches(text, tokens.split(text))
    .map(it => "{it.entry.class.name} {names.names[it.entry.index].utf8_lossy()}")
}

test "blank lines, comments and spaces around a name are ignored" {
  list = each(
    "user Bob Jones",
    "# Customers\n\n  \n  user   Bob Jones  # the admin\n",
    "\u{feff}user\tBob Jones\r\n\r\n",
    "user \u{a0}Bob Jones\u{3000}#admin",
    "user Bob%20Jones",
  )
  expect found(list, "BOB JONES left") == ["user Bob Jones"]
}

test "a text may begin with several entries" {
  list = "domain acme.com\nuser ACME\ndomain acme\nuser acme\ndomain acme.co\nuser acm"
  expect found(list, "Acme.com") == ["user ACME", "plain_domain acme", "dotted_domain acme.com"]
  expect found(list, "x acme").is_empty()
}

test "a percent sign begins an escape only as it would in a log" {
  expect read("user dev%232\nuser 100%\nuser a%41%2541").names.map(name => name.utf8_lossy())
    == ["dev#2", "100%", "a%41%41"]
}

test "a text to keep is read as a user's name is, but isn't a name" {
  list = read("  keep \t Dev%232 a  # a comment\r\nkeep dev")
  text = "DEV#2 A b"
  expect list.keep_sizes(text, tokens.split(text)) == [1, 5]
  expect list.names.is_empty() and list.matches(text, tokens.split(text)).is_empty()
}

test "any other line is refused, by its number" {
  line = each(
    "person tom",
    "User tom",
    "tom",
    "user",
    "user  # nobody",
    "usertom",
    "user tom\ruser bob",
    "domain acme com",
    "domain .acme.com",
    "domain acme.com.",
    "domain *.acme.com",
    "domain @acme.com",
    "domain -",
    "keep",
    "keep  # nothing",
    "Keep tom",
    "keep tom\rkeep bob",
  )
  expect read("user alice\n\n{line}\nuser bob") fails BadLine { line_number: 3 }
}

test "any name that's written reads back the same" (picks: List<u8>, noise: List<u8>) {
  pieces: List<Text> = ["a", "#", "%", "23", "41", " ", "\u{a0}", "\n", "\u{1b}", "é", "\u{feff}"]
  name = concat([spelled(picks, pieces), noise])
  if name.is_empty() { return }
  expect read("{write_entry(:user, name)} # 2\n").names == [name]
}

expect write_entry(:user, "zoë & 100% o'brien") == "user zoë & 100% o'brien"
