// Reads the paths of home folders in the middle of a line.
import unicode
import ./address_text
import ./name_text
import ./names

const separators = ascii_set("/\\")

const folder_characters =
  ascii_set_where(c => c is 'a'..='z' | 'A'..='Z' | '0'..='9' | '-' | '_' | '.')

const digits = ascii_set("0123456789")

// These may come between /home/ and the username.
const passed_folders: List<Text> = ["./", ".ecryptfs/"]

// None of these is in the name of a Windows profile.
const profile_enders = ascii_set("/\\\"<>|:;=,+*?[]@\t\r\n")
const max_profile_words = 4

// Whether a second name may follow the first, as in /home/CORP/alice. Where the layout is less than
// certain, an IP address in that name's place is more likely just that.
pub type SecondName = no | unless_address | even_address

// How a path begins. One that may be on Windows may spell Users and home in any capitals.
pub table PathStyle | may_be_windows: Bool | second_name: SecondName {
  // /home/alice and ~alice/
  unix              | false                | :even_address
  // home/alice/, with no first slash
  relative          | false                | :unless_address
  // \Users\alice, C:/Users/alice and /c/Users/alice
  windows           | true                 | :no
  // C:/home/alice, /u/home/alice and mac:/Users/alice, which may be on either system
  either            | true                 | :unless_address
  // nas:/home/alice and /bin:/home/alice, which are seldom on Windows
  colon_home        | true                 | :unless_address
}

// What a folder's name may be made of. A Windows profile's may have spaces, and more punctuation
// than a username, as in John Smith (Work).
pub type NameForm = username | one_word_profile | profile

// Whether a name may have spaces. Where the style leaves that in doubt, its first letter decides.
fn name_form(line: [u8], start: Int, style: PathStyle, is_second: Bool) -> NameForm {
  if not style.may_be_windows { return :username }

  // Taking just the Bob of nas:/home/CORP/Bob Jones/x would leave half of a listed name.
  if is_capital_at(line, start) { return :profile }
  if is_second { return :username }

  // In nas:/home/alice backup/today, the space ends the path.
  if style == :colon_home { :one_word_profile } else { :profile }
}

// Where a home folder's name begins.
pub data Home { start: Int, style: PathStyle, form: NameForm }

fn Home.new(line: [u8], start: Int, style: PathStyle, is_second: Bool = false) -> Home {
  Home { start, style, form: name_form(line, start, style, is_second) }
}

// Reads what comes before the username, such as /home/, home/, \Users\ or the ~ of ~alice/.
pub fn home_at(line: [u8], start: Int) -> Home? {
  claim if result is some(home) { start < home.start <= line.size }

  if line[start] == '~' {
    // This comes first, since a name goes on through ~1, and would be read again from each one.
    if line.get(start + 1) is none | some('0'..='9') { return none }

    end = name_text.username_end(line, start + 1, in_email: false)
    is_path = end > start + 1 and line.get(end) == '/'
    return if is_path { Home.new(line, start + 1, :unix) } else { none }
  }

  if not separators.has(line[start]) { return none }
  var home = parent_at(line, start) else try relative_home_at(line, start)

  // As in /home/users/alice.
  while parent_at(line, home.start - 1) is some(inner) { home = inner }
  home
}

// Reads a folder that holds home folders, with the separators on both sides.
fn parent_at(line: [u8], start: Int) -> Home? {
  claim if result is some(home) { start < home.start <= line.size }

  if not separators.has(line[start]) { return none }

  // Most folders are none of those below, and their first letter rules them out quickly.
  rest = line[start + 1..]
  if rest.first()?.lower_ascii() is not some('h' | 'u' | 'd') { return none }

  style = style_at(line, start)
  size = if rest.starts_with("home")
      or style.may_be_windows and rest.starts_with_no_case_ascii("home") {
    rest.skip("home".size, digits)  // Some hosts have a /home2.
  } else if rest.starts_with("Users") {
    "Users".size
  } else if rest.starts_with_no_case_ascii("users") {
    // Elsewhere this is nearly always a route, as in /api/users/17.
    if not style.may_be_windows and not ends_with_word(line[..start], "home") { return none }
    "users".size
  } else if rest.starts_with_no_case_ascii("Documents and Settings") {
    "Documents and Settings".size
  } else if rest.starts_with_no_case_ascii("DOCUME~1") {
    "DOCUME~1".size
  } else {
    return none
  }

  end = line.skip(start + 1 + size, separators)
  if end == start + 1 + size { return none }

  Home.new(line, skip_passed_folder(line, end), style)
}

// tar and rsync print home/alice/ with no first slash. The last one tells it from home/index.html.
// This starts at the slash after `home`, since that word may have been taken into the name before
// it.
pub fn relative_home_at(line: [u8], slash: Int) -> Home? {
  claim if result is some(home) { slash < home.start <= line.size }

  if line.get(slash) != '/' { return none }
  if not ends_with_word(line[..slash], "home") and not ends_with_word(line[..slash], "Users") {
    return none
  }

  name_start = skip_passed_folder(line, line.skip(slash + 1, separators))
  home = Home.new(line, name_start, :relative)
  var end = name_end(line, home)
  if end == home.start { return none }

  // The folder's name goes on in home/CORP\alice/ and home/alice@corp/.
  if line.get(end) == '\\' { end = name_end(line, try inner_home(line, home, end)) }
  if line.get(end) == '@' { end = name_text.username_end(line, end + 1, in_email: false) }
  if line.get(end) == '/' and not is_address_at(line, home.start) { home } else { none }
}

// Returns where home/alice/ begins, if `at` is its first slash, and otherwise `at`. In
// acme.home/x/, the word belongs to what's before it.
pub fn path_start(line: [u8], at: Int) -> Int {
  if line[at] != '/' { return at }
  word = ["home", "Users"].first_where(it => ends_with_word(line[..at], it)) else return at
  if line.get(at - word.size - 1) == '.' { at } else { at - word.size }
}

fn skip_passed_folder(line: [u8], at: Int) -> Int {
  at + (passed_folders.first_where(folder => line[at..].starts_with(folder))?.size else 0)
}

// Whether the text ends with the word, and that doesn't follow a letter, a digit, - or _.
fn ends_with_word(text: [u8], word: Str) -> Bool {
  before = text.strip_suffix(word) else return false
  last_size =
    [2, 3, 4].first_where(size => before.decode_char(before.size - size)?.1 == size) else 1
  before is not [.., '-' | '_'] and name_text.letter_size(before, before.size - last_size) is none
}

// The letter in C:/Users or /mnt/c/Users is a drive. But the one in /u/home may be a folder, and
// one that ends a word, as in nas:/home or /bin:/home, is seldom a drive.
fn style_at(line: [u8], separator: Int) -> PathStyle {
  if line[separator] == '\\' { return :windows }

  before = line[..separator]
  ([.., letter, ':'] | [.., '/', letter]) = before else return :unix
  if not letter.is_letter() { return :unix }

  is_home = line[separator..].starts_with("/home")
  if before is [.., previous, _, ':'] and folder_characters.has(previous) {
    return if is_home { :colon_home } else { :either }
  }

  if is_home { :either } else { :windows }
}

// Returns the end of the folder's name, which is `home.start` if there's none.
pub fn name_end(line: [u8], home: Home) -> Int {
  claim home.start <= result <= max(home.start, line.size)

  word_end = name_text.username_end(line, home.start, in_email: false)
  if word_end == home.start { return word_end }

  match home.form {
    :username => word_end
    :one_word_profile => {
      end = profile_end(line, home.start) else word_end
      if line[home.start..end].has(' ') { word_end } else { end }
    }
    :profile => profile_end(line, home.start) else capitalized_words_end(line, home.start, word_end)
  }
}

// Some home folders are one level down, as in /home/CORP/alice or /home/CORP\alice. Given the first
// name, this returns where the second would be.
pub fn inner_home(line: [u8], home: Home, end: Int) -> Home? {
  second_name = home.style.second_name
  start = line.skip(end, separators)
  if second_name == :no or start == end or parent_at(line, start - 1) is not none { return none }

  inner = Home.new(line, start, home.style, is_second: true)
  folder = line[home.start..end]
  if is_in_capitals(folder) and second_name == :even_address { return inner }

  // The layouts of `holds_home` are never certain.
  is_users_own = line[home.start - 1] == '~' or folder.has('@')
  is_layout = is_in_capitals(folder) or not is_users_own and holds_home(folder, line[start..])
  if is_layout and not is_address_at(line, start) { inner } else { none }
}

// As in /home/acme.com/alice or /home/a/alice, where `rest` starts at alice.
pub fn holds_home(folder: [u8], rest: [u8]) -> Bool {
  if folder.cut_last('.').1 is some(ending) { return name_text.is_public_ending(ending) }

  name_text.letter_size(folder, 0) == folder.size
    and not folder[0].is_digit()
    and name_text.letter_size(rest, 0) is some(size)
    and names.lower_case(rest[..size]) == names.lower_case(folder)
}

// Whether what would be a name is an IP address, or would take the first group from one.
pub fn is_address_at(line: [u8], start: Int) -> Bool {
  name = line[start..name_text.username_end(line, start, in_email: false)]
  last_word = start + name.trim_end_chars(address_text.alphanumeric).size
  address_text.ipv4_at(line, start) is not none
    or address_text.likely_ipv6_at(line, last_word) is not none
}

// Cuts text that ends as home/CORP does, apart from backslashes, just before the CORP.
pub fn cut_last_folder(text: [u8]) -> ([u8], [u8])? {
  path = text.trim_end_chars(`\`)
  parent = path.trim_end_chars(folder_characters)
  if ends_with_word(try parent.strip_suffix("/"), "home") {
    (parent, path[parent.size..])
  } else {
    none
  }
}

// A Windows domain, such as CORP, is written this way.
pub fn is_in_capitals(name: [u8]) -> Bool {
  name.size > 1 and name[0].is_letter() and name.upper_ascii() == name
}

// In C:\Users\john smith\Desktop, the next separator shows where the name ends.
fn profile_end(line: [u8], start: Int) -> Int? {
  size = try line[start..].find_in(profile_enders)
  end = start + size
  if separators.has(line[end]) and is_profile_name(line[start..end]) { end } else { none }
}

// The separator may belong to something later, as in C:\Users\alice from 10.0.0.1/24.
fn is_profile_name(name: [u8]) -> Bool {
  first_word = name.cut(' ').0
  ends_path = first_word.ends_with("'") or first_word.ends_with(")") and not first_word.has('(')
  not ends_path
    and name is not [.., ' ' | '.']
    and name.words().count() <= max_profile_words
    and name[first_word.size..].words().all(word => address_text.ipv4_at(word, 0) is none)
}

// In "C:\Users\John Smith is full", only the capitals do.
fn capitalized_words_end(line: [u8], start: Int, first_word_end: Int) -> Int {
  var end = first_word_end
  if not is_capital_at(line, start) { return end }

  for _ in 1..max_profile_words {
    if line[end - 1] == '.' or line.get(end) != ' ' or not is_capital_at(line, end + 1) { break }
    next_end = name_text.username_end(line, end + 1, in_email: false)
    if line.get(next_end) is some(':' | '@' | '=') { break }  // That word begins something else.
    end = next_end
  }

  end
}

fn is_capital_at(line: [u8], at: Int) -> Bool {
  line.decode_char(at) is some((char, _)) and unicode.is_upper(char)
}
