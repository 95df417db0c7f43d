// Returns the line with brackets around each find.
fn marked(line: Str) -> Text {
  var text = "", at = 0
  for find in find_all(line) {
    text.add("{line[at..find.start]}«{line[find.start..find.end]}»")
    at = find.end
  }

  text + line[at..]
}

fn expect_finds(examples: Str) {
  for example in examples.lines() {
    expect marked(example.replace("«", "").replace("»", "")) == example
  }
}

test "IPv4 addresses" {
  expect_finds("""
    «81.2.69.142» - - [06/Jan/2027:05:57:12 +0000]
    from «10.0.0.1»:8080 to «10.0.0.2»/24, and («10.0.0.3»).
    «10.0.0.1».443 > «10.0.0.2».51234
    ip«10.0.0.1» srv«10.0.0.1» host_«10.0.0.1».log «192.168.001.010»
    «10.0.0.1»-«10.0.0.9» 20270106.«10.0.0.1»
    """)
}

test "IPv6 addresses" {
  expect_finds("""
    «2001:db8::1» [«2001:DB8::2»]:443 «fe80::1»%eth0 «2001:db8::»/32
    «2001:db8:0:0:0:0:0:1»:8080 «2001:db8::1»:54321 «2001:db8::1».443 «2001:db8::1»: refused
    addr:«2001:db8::1» IPv6:«2001:db8::1» 12:«2001:db8::1» 05:57:12:«fe80::1»
    «::ffff:10.0.0.1» «64:ff9b::10.0.0.1» «1:2:3:4:5:6:7:8» ::ffff:«010.0.0.1»
    """)
}

test "what only looks like an address" {
  expect_finds("""
    1.2.3 1.2.3.256 1.2.3.0004 1000.2.3.4 v1.2.3.4 .1.3.6.1.4.1.9.1.2 05:57:12.345
    std::vector Face::add a::b :: 00:1a:2b:3c:4d:5e
    43:51:43:a1:b5:fc:8b:b7:0a:3a:a9:b1:0f:66:73:a8
    """)
}

test "any address that's written out is found again" (address: Addr, has_port: Bool) {
  port = if has_port { ":80" } else { "" }
  text = address_text.write(address, port)
  found = address_text.ipv6_at(text + port, 0) else address_text.ipv4_at(text + port, 0)
  expect found == address_text.Found { address, end: text.size }
}
