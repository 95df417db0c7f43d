// Hides drawn email addresses, and restores them.
import ./helpers { spelled }
import ./hiding
import ./mapping { Mapping }
import ./restoring { Restorer }

// The signs that mail allows and that logs don't use between an address's brackets, and some
// scripts.
const username_pieces: List<Text> = [
  "zq", "é", "7", "zq.zq", "-", "_", "+", "!", "#", "$", "%", "&", "*", "=",
]

const label_pieces: List<Text> = ["zq", "é", "7", "-zq", "中文", "-10.0.0.1", ".zqy"]

test "nothing of an email address is left but its signs and its ending" (
  username_picks: List<u8>,
  label_picks: List<u8>,
) {
  (name, domain) = (spelled(username_picks, username_pieces), spelled(label_picks, label_pieces))
  email = "zq{name}@zqx{domain}.{each("com", "de", "shop")}"
  var mapping = Mapping.new([7; 16]), restorer = Restorer.new()
  hidden = hiding.hide(edit mapping, "to <{email}>")
  expect not ["zq", "é", "中", "10.0.0.1", "shop"].any(piece => hidden.contains(piece))
  expect restorer.restore(mapping, hidden).utf8_lossy() == "to <{email}>"
}

const bounce_pieces: List<Text> = [
  "=", "=zq", "zq", "SRS0", "é", "张", "7", "acme.com", "127.0.0.1", "-", "_", "+", "'", "&", "/",
]

test "= parts a username as + does, if the address fills its brackets" (picks: List<u8>) {
  name = each(spelled(picks, bounce_pieces), "127.0.0.1_zq=zq", `"zq zq=acme.com"`)
  host = each("lists.org", "localhost", "10.0.0.1", "[IPv6:2001:db8::1]")
  (open, close) = each(("<", ">"), (`\u003c`, `\u003e`), ("%3C", "%3E"), ("&lt;", "&gt;"))
  line = "{open}{name}@{host}{close}"
  var mapping = Mapping.new([7; 16]), restorer = Restorer.new()
  hidden = hiding.hide(edit mapping, line)
  expect restorer.restore(mapping, hidden).utf8_lossy() == line
  expect hidden.replace("=", "+") == hiding.hide(edit mapping, line.replace("=", "+"))
}
