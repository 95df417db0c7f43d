import ./helpers { spelled }
import ./hiding
import ./mapping { Mapping }
import ./restoring { Restorer }

// Between them, these spell every escape that a backslash can begin.
const account_pieces: List<Text> = [
  "n", "r", "t", "a", "b", "e", "f", "v", "x", "u", "xab", "u1234", "033", "204", "7", ".b", "+",
  "é",
]

test "an Azure account is hidden as its address is by itself" (first: u8, picks: List<u8>) {
  name = spelled(concat([[first], picks.first_items(3)]), account_pieces)
  authority = each("AzureAD", "azuread", "MicrosoftAccount", "MICROSOFTACCOUNT")
  before = each(
    authority + `\`,
    `{"user":"` + authority + `\\`,
    `{"m":"say \"hi\" to ` + authority + `\\`,
    `{"log":"{\"user\":\"` + authority + `\\\\`,
    `"` + authority + `\x5C`,
    authority + "%5C",
  )
  email = name + each("@", "%40") + "acme.com"
  var mapping = Mapping.new([7; 16]), restorer = Restorer.new()
  hidden = hiding.hide(edit mapping, before + email)
  expect restorer.restore(mapping, hidden).utf8_lossy() == before + email
  expect hidden == concat([before, hiding.hide(edit mapping, email)])
}
