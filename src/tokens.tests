fn marked(text: Str) -> Text {
  split(text)
    .map(token => match token.sort {
      :word => "«{text[token.start..token.end]}»"
      :wide => "[{text[token.start..token.end]}]"
      :other => "{text[token.start..token.end]}"
    })
    .join("")
}

fn folded(token: Str) -> List<u8> {
  var out = List<u8>()
  add_folded(edit out, token)
  out
}

expect marked("alice2-laptop backup_zoë.tar") == "«alice2»-«laptop» «backup»_«zoë».«tar»"

expect marked("用户alice登录。ユーザーbobがｱｰ")
  == "[用][户]«alice»[登][录]。[ユ][ー][ザ][ー]«bob»[が][ｱ][ｰ]"

expect marked("иван2 alice님 ａalice １") == "«иван2» «alice님» «ａalice» «１»"

expect marked("zoe\u{308}x ⚠\u{fe0f}alice² か\u{3099}bob")
  == "«zoe\u{308}x» ⚠\u{fe0f}«alice»² [か\u{3099}]«bob»"

expect split(concat(["jos", [0xe9], "x"])).size == 1

test "a token is folded alike in any capitals" {
  (a, b) = each(
    ("aLiCe", "Alice"),
    ("ÉRIC", "e\u{301}ric"),
    ("WEISS", "weiß"),
    ("İPEK", "ipek"),
    ("IŞIK", "ışık"),
    ("ΝΙΚΟΣ", "νικος"),
    ("が", "か\u{3099}"),
  )
  expect folded(a) == folded(b)
  expect folded("zoë") != folded("zoe")
}

test "a character is folded as its other forms are" {
  for code in 0..0x2_0000 {
    text = "{Char.of(u32(code)) else continue}"
    for form in [unicode.lower(text), unicode.upper(text), unicode.nfc(text)] {
      expect folded(form) == folded(text)
    }
  }
}

test "the tokens make up the text, and no two words touch" (text: List<u8>) {
  tokens = split(text)
  expect tokens.flat_map(token => copy text[token.start..token.end]) == text
  for at in 1..tokens.size {
    expect tokens[at - 1].sort != :word or tokens[at].sort != :word
  }
}
