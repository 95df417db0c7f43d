import ./helpers { spelled }
import ./restoring { Restorer }

fn hidden(text: Str) -> Text {
  var mapping = Mapping.new([7; 16])
  hide(edit mapping, text).utf8_lossy()
}

test "a username is the same in a path as in an email address" {
  expect hidden(`alice@acme.com /home/alice/x C:\Users\Alice\x alice+alice@acme.com`)
    == `cora.stanton@harborbay.com /home/cora.stanton/x C:\Users\Cora.Stanton\x `
      + "cora.stanton+cora.stanton@harborbay.com"
}

test "colleagues share a domain, and so do its subdomains" {
  expect hidden("alice@acme.com bob@ACME.COM eve@mail.acme.com eve@globex.co.uk")
    == "cora.stanton@harborbay.com edith.conway@HARBORBAY.COM "
      + "erin.ellison@onyxgoods.harborbay.com erin.ellison@embertech.co.uk"
}

test "an address is the same however it's spelled" {
  expect hidden("81.2.69.142 081.002.069.142:80 ::ffff:81.2.69.142")
    == "73.48.47.80 73.48.47.80:80 ::ffff:73.48.47.80"
  expect hidden("2001:DB8:0::1") == hidden("2001:db8::1")
}

test "all other bytes are left as they are" {
  var mapping = Mapping.new([7; 16])
  before = concat([[0xef, 0xbb, 0xbf, 0, 0xff], "a\r\n\n\r 0:0:0:0:0:0:0:1 127.0.0.1 "])
  expect hide(edit mapping, concat([before, "81.2.69.142\r\nend"]))
    == concat([before, "73.48.47.80\r\nend"])
  expect hide(edit mapping, "").is_empty()
}

test "escapes around a name or an address stay, and don't change its stand-in" {
  template = each(
    `to=%3CUSER%40LABEL.com%3E&next=%252Fhome%252FUSER&from=%20IP`,
    `{"m":"hi\nUSER@LABEL.com\tIP \u003cUSER\u0040LABEL.com\u003e \/home\/USER\n"}`,
    `{"path":"C:\\Users\\USER\\temp","who":"CORP\\USER@LABEL.com","face":"\ud83d\ude00IP"}`,
    `"\x22USER@LABEL.com\x22" #012USER@LABEL.com#011IP \u001b[1mUSER@LABEL.com`,
    "\u{1b}[1;32mUSER@LABEL.com\u{1b}[0m \u{1b}[m\u{1b}[K/home/USER 100%",
  )
  expect hidden(
    template.replace("USER", "alice").replace("LABEL", "acme").replace("IP", "81.2.69.142")
  )
    == template
      .replace("USER", "cora.stanton")
      .replace("LABEL", "harborbay")
      .replace("IP", "73.48.47.80")
}

test "a name is the same however it's escaped" {
  expect hidden(each(`jos%C3%A9@acme.com`, `jos\u00e9@acme.com`, `jos\xC3\xA9@acme.com`))
    == hidden("josé@acme.com")
  expect hidden("2001%3Adb8%3A%3A1") == hidden("2001:db8::1")
}

test "backslashes don't keep a name from being found" {
  (template, escaped, name) = each(
    (`{"log":"{\"m\":\"\\u003cNAME@localhost\\u003e\"}"}`, "alice", "alice"),
    (`{"log":"{\"m\":\"/home/NAME/x\"}"}`, `jos\\u00e9`, "josé"),
    (`C:\Windows\app.exe {"m":"/home/NAME/x"}`, `jos\u00e9`, "josé"),
    (`{"m":"50%\b\b\b NAME\u0040localhost"}`, "alice", "alice"),
    (`open("/home/NAME/x")`, `\345\274\240\344\270\211`, "张三"),
    (`"/home/NAME/x"`, `\ud842\udfb7\u7530`, "𠮷田"),
  )
  stand_in = hidden("/home/{name}").trim_prefix("/home/")
  expect hidden(template.replace("NAME", escaped)) == template.replace("NAME", stand_in)
}

test "a backslash after a domain's folder isn't an escape" {
  name = each("tom", "nancy", "rob", "bob")
  expect hidden(`/home/CORP\` + name).replace(`\`, "/") == hidden("/home/CORP/" + name)
}

test "a backslash after a company's folder is an escape unless a name and a slash follow" {
  expect hidden(`/home/acme.com\tom/x`).replace(`\`, "/") == hidden("/home/acme.com/tom/x")

  folder = each("/home/bob.li", "/home/n", "home/README")
  rest = each(
    "next line",
    "tom@acme.com/x",
    "81.2.69.142/24",
    "2001:db8::1/64",
    "/home/tom/x",
    "home/tom/x",
  )
  expect hidden(folder + `\n` + rest) == hidden(folder) + `\n` + hidden(rest)
}

test "a backslash after AzureAD is still an escape if no username begins there" {
  escape = each(`\n`, `\\n`)
  rest = each("2001:db8::1", "home/tom/x", "<a=b@acme.com>", " tom@acme.com")
  expect hidden(`\"AzureAD` + escape + rest) == `\"AzureAD` + escape + hidden(rest)

  gap = each(`\u001b[0m\\`, `\u005c`, `\u003c`, `\":\"`)
  expect hidden("AzureAD{gap}tom@acme.com") == "AzureAD{gap}" + hidden("tom@acme.com")
}

test "a terminal's codes don't keep an original from being found" {
  template = each(
    "^[01;31m^[KUSER^[m^[K@LABEL.com",  // As from grep --color=always alice.
    "USER@^[31mLABEL^[0m.com /home/^[38:5:1mUSER^(B^[m/x",
    `^[34mC:\Users\USER^[0m\x`,
    "50^[2K^[1GUSER@LABEL.com^[?25hIP",
  ).replace("^", "\u{1b}")
  expect hidden(
    template.replace("USER", "alice").replace("LABEL", "acme").replace("IP", "2001:db8::1")
  )
    == template
      .replace("USER", "cora.stanton")
      .replace("LABEL", "harborbay")
      .replace("IP", hidden("2001:db8::1"))
}

test "a percent sign doesn't swallow the start of an original" {
  before = each("LIKE '%", "q=%", "q=%25", "q=%2525")
  original = each("81.2.69.142", "20.1.2.3", "192.168.1.1", "2001:db8::1", "david@acme.com")
  expect hidden(before + original) == before + hidden(original)
}

test "an octal escape doesn't swallow the start of an original" {
  before = each(`\0`, `C:\temp\0`, `\011.`)
  original = each("10.0.0.1", "10.001.002.003", "7.1.2.3", "81.2.69.142")
  expect hidden(before + original) == before + hidden(original)
  expect hidden(`/home/CORP\012345/x`).replace(`\`, "/") == hidden("/home/CORP/012345/x")
}

test "what only looks like an escape" {
  tom = hidden("/home/tom").trim_prefix("/home/")
  expect hidden(`c:\users\tom\mail\tom@localhost`)
    == `c:\users\` + tom + `\mail\` + tom + "@localhost"
  for name in ["bob", "b.jones", "e12345", "204512"] {
    expect hidden(`CORP\` + name + "@acme.com") == `CORP\` + hidden(name + "@acme.com")
  }

  expect hidden("fe80::1%41") == hidden("fe80::1") + "%41"
}

const awkward_pieces: List<Text> = [
  "a",
  "Bob",
  "7",
  "25",
  "com",
  "é",
  "张",
  ".",
  ":",
  "::",
  "@",
  "+",
  "-",
  "_",
  "'",
  "\"",
  " ",
  "[",
  "/",
  `\`,
  `\n`,
  "%",
  "%40",
  "%20",
  "#012",
  "\u{1b}[",
  "~",
  "/home/",
  `C:\Users\`,
  "10.0.0.1",
  "2001:db8::1",
  "acme.com",
]

test "no neighboring text lets an original through" (left: List<u8>, right: List<u8>) {
  noise = [left, right].map(picks => spelled(picks, awkward_pieces))
  original = each(
    "zqx@zqx.com",
    "/home/zqx/x",
    "home/zqx/x",
    `C:\Users\zqx\x`,
    "81.2.69.142",
    "2a00:1450::200e",
  )
  var mapping = Mapping.new([7; 16]), restorer = Restorer.new()
  hidden = hide(edit mapping, "{noise[0]} {original} {noise[1]}")
  expect not ["zqx", "81.2.69.142", "2a00:1450"].any(part => hidden.contains(part))
  expect restorer.restore(mapping, hidden).contains(original)
}
