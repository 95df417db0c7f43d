// The ways to read a line's escapes. Addresses and home folders are looked for in the usual one. An
// entry of the list has to be found even if a guess is wrong, so it's looked for in the others.
import ./escapes { Escape, backslash, character_escape, is_long_enough, max_width }

// These differ only at a backslash or a percent sign.
pub type Reading =
  // Every guess of src/escape_guesses.stet is believed.
  | usual
  // The same, but a terminal's code counts even among a path's backslashes, as in C:\logs \e[1mtom.
  | with_all_codes
  // A backslash is itself, as in CORP\tom, and so is a percent sign that's in any doubt.
  | literal
  // A backslash begins an escape wherever it can, as in C:\logs INFO\ttom.
  | escaped

// Returns the escape that this reading has at `at`, given the one that was guessed there.
pub fn Reading.escape_at(self, line: [u8], at: Int, guess: Escape?) -> Escape? {
  claim if is_long_enough(guess) { is_long_enough(result) }

  if self == :usual or line[at] is not '\\' | '%' { return guess }
  if line[at] == '%' {
    return if self == :literal and guess is not none {
      sure_percent_escape(line, at)
    } else {
      guess
    }
  }

  // Backslashes only ever double, so the first of three is itself.
  count = line[at..].first_items(max_width + 1).skip(0, backslash)
  escape = if count is 1 | 2 | escapes.max_width { character_escape(line[at..]) } else { none }
  if escape is not none and escapes.is_terminal_code(line[at..]) {
    return if self == :literal and count > 1 { none } else { escape }  // As in CORP\\e[1mtom.
  }

  match self {
    :usual | :with_all_codes => guess
    :escaped => escape

    // No name is spelled like the \u00eb of zoë, as one may be like the \u1234 of CORP\u123456.
    :literal => if escape?.meaning is some(:char('À'..='ÿ')) { escape } else { none }
  }
}

// The %da of %dave% spells no text, and the %20 of LIKE '%2024001%' may be a wildcard too.
fn sure_percent_escape(line: [u8], at: Int) -> Escape? {
  escape = try character_escape(line[at..])
  is_text = escape.meaning is not :byte(0..=8 | 11 | 12 | 14..=26 | 28..=31 | 127..=255)
  if is_text and not line[..at].ends_with("'") { escape } else { none }
}
