// Hides the home folders in drawn paths.
import addr { Addr }
import ./addresses { SecretKey }
import ./helpers { User, spelled }
import ./hiding
import ./mapping { Mapping }

table Parent | path: Str {
  linux      | "/home/"
  dotted     | "/home/./"
  encrypted  | "/home/.ecryptfs/"
  mac        | "/Users/"
  windows    | `C:\Users\`
  forward    | "C:/Users/"
  short      | `C:\DOCUME~1\`
  share      | `\\files\Home\`
}

test "what follows a path is hidden as it is by itself" (
  key: SecretKey,
  parent: Parent,
  user: User,
  address: u32,
) {
  (open, close) = each(("", " from"), ("'", "'"), ("(", ")"))
  rest = each(" {Addr.v4(address)}/24", " ./run", ` ..\run`)
  var mapping = Mapping.new(key)
  hidden = hiding.hide(edit mapping, "{open}{parent.path}{user.text}{close}{rest}")
  name = hiding.hide(edit mapping, "{user.text}@localhost").cut('@').0
  expect hidden == concat([open, parent.path, name, close, hiding.hide(edit mapping, rest)])
}

const path_pieces: List<Text> = [
  "u", "C", "nas", "bin", "7", "é", "-", "_", ".", ":", "/", "/", "=", "*", " ",
]

test "a home folder is hidden as it is by itself, whatever comes before its path" (
  picks: List<u8>,
  user: User,
) {
  before = spelled(picks.first_items(6), path_pieces) + each("", ":", "/u")
  initial = "{user.text.char_list()[0]}".replace("_", "CORP")
  group = each("", "CORP/", `CORP\`, "acme.com/", "{initial}/")
  path = each("/home/", "/home2/") + group + user.text + each("", "/x", ":/bin/sh")
  var mapping = Mapping.new([7; 16])
  expect hiding.hide(edit mapping, before + path)
    == concat([hiding.hide(edit mapping, before), hiding.hide(edit mapping, path)])
}

test "what follows a path on another host is left as it is" (user: User) {
  // A name with a capital may be the first word of a profile's.
  name = unicode.lower(user.text)
  host = each("nas:", "NAS:", "db-a:", "web01:", "file:", "/usr/bin:")
  path = each("/home/", "/home/CORP/") + name
  rest = each(" backup/today", " Documents/x", ` to backup\x`)
  var mapping = Mapping.new([7; 16])
  expect hiding.hide(edit mapping, host + path + rest)
    == concat([host, hiding.hide(edit mapping, path), rest])
}

test "no word of a profile's name is left where the path may be on Windows" {
  before = each("C:", "file:///c:", "/c", "/mnt/c", "nas:", "dirC:")
  parent = each("/Users/", "/users/", "/Home/", "/home/")
  name = each("Zq Zq", "Zq van Zq", "Zq & Zq", "zq(zq)", "zq zq")

  // This can't be told from nas:/home/alice backup/today.
  if before is "nas:" | "dirC:" and parent == "/home/" and name == "zq zq" { return }

  var mapping = Mapping.new([7; 16])
  expect hiding.hide(edit mapping, "{before}{parent}{name}/x")
    == concat([before, parent, mapping.name_stand_in(:user, name), "/x"])
}

test "a folder holds home folders just if an email would keep its ending" (picks: List<u8>) {
  ending = each(spelled(picks.first_items(3), ["d", "E", "7", "é", "com", "Local"]), "jones", "org")
  var mapping = Mapping.new([7; 16])
  is_kept = not ending.is_empty()
    and hiding.hide(edit mapping, "zq@zq.acme.{ending}").ends_with(".{ending}")
    and ending.size > 1
    and not ending[0].is_digit()
  hidden = hiding.hide(edit mapping, "/home/acme.{ending}/zq/x")
  expect hidden.ends_with("/zq/x") != is_kept
}

test "a path is hidden alike without its first slash, unless it goes on from a word" (
  before: Char,
  user: User,
) {
  parent = each("home/", "Users/", "home/users/", "home/.ecryptfs/", "home/acme.de/", `home/CORP\`)
  suffix = each("", "+news", "@corp", "@acme.com")
  path = "{parent}{user.text}{suffix}/x"

  // The \n of CORP\nancy@acme.com is read as an escape, unless /home/ comes before it.
  if path.contains(`\nancy@`) { return }

  var mapping = Mapping.new([7; 16])
  with_slash = hiding.hide(edit mapping, "/{path}")
  expect hiding.hide(edit mapping, path) == with_slash[1..]

  // An escape or a ~ would make something else of what follows it.
  if before is '\\' | '~' { return }
  is_in_word = before is '-' | '_' or unicode.category(before).label[0] is 'L' | 'M' | 'N'
  relative = "{before}home/{user.text}/x"
  expect (hiding.hide(edit mapping, relative) == relative.bytes) == is_in_word
}

test "an address in a listing or a company's folder keeps its stand-in" (bits: u32, low: u64) {
  parent = each("home/", "Users/CORP/", "home/acme.com/", "/home/acme.com/", "/home/f/")
  address = each(Addr.v4(bits), Addr.v6(0xfd00_1450_4009_081f, low))
  var mapping = Mapping.new([7; 16])
  expect hiding.hide(edit mapping, "{parent}{address}/x")
    == concat([hiding.hide(edit mapping, parent), hiding.hide(edit mapping, "{address}/x")])
}
