fn hidden(text: Str) -> Text {
  var mapping = Mapping.new([7; 16])
  hide(edit mapping, text).utf8_lossy()
}

test "a username is the same in a path as in an email address" {
  expect hidden(`alice@acme.com /home/alice/x C:\Users\Alice\x alice+alice@acme.com`)
    == `cora.stanton@harborbay.com /home/cora.stanton/x C:\Users\Cora.Stanton\x `
      + "cora.stanton+cora.stanton@harborbay.com"
}

test "colleagues share a domain, and so do its subdomains" {
  expect hidden("alice@acme.com bob@ACME.COM eve@mail.acme.com eve@globex.co.uk")
    == "cora.stanton@harborbay.com edith.conway@HARBORBAY.COM "
      + "erin.ellison@onyxgoods.harborbay.com erin.ellison@embertech.co.uk"
}

test "an address is the same however it's spelled" {
  expect hidden("81.2.69.142 081.002.069.142:80 ::ffff:81.2.69.142")
    == "73.48.47.80 73.48.47.80:80 ::ffff:73.48.47.80"
  expect hidden("2001:DB8:0::1") == hidden("2001:db8::1")
}

test "all other bytes are left as they are" {
  var mapping = Mapping.new([7; 16])
  before = concat([[0xef, 0xbb, 0xbf, 0, 0xff], "a\r\n\n\r 0:0:0:0:0:0:0:1 127.0.0.1 "])
  expect hide(edit mapping, concat([before, "81.2.69.142\r\nend"]))
    == concat([before, "73.48.47.80\r\nend"])
  expect hide(edit mapping, "").is_empty()
}
