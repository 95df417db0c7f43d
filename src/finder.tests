import ./helpers { spelled }

// Returns the line with brackets around each find.
fn marked(line: Str) -> Text {
  var text = "", at = 0
  for find in find_all(line) {
    text.add("{line[at..find.start]}«{line[find.start..find.end]}»")
    at = find.end
  }

  text + line[at..]
}

fn expect_finds(examples: Str) {
  for example in examples.lines() {
    expect marked(example.replace("«", "").replace("»", "")) == example
  }
}

test "IPv4 addresses" {
  expect_finds("""
    «81.2.69.142» - - [06/Jan/2027:05:57:12 +0000]
    from «10.0.0.1»:8080 to «10.0.0.2»/24, and («10.0.0.3»).
    «10.0.0.1».443 > «10.0.0.2».51234
    ip«10.0.0.1» srv«10.0.0.1» host_«10.0.0.1».log «192.168.001.010»
    «10.0.0.1»-«10.0.0.9» 20270106.«10.0.0.1»
    """)
}

test "five numbers in a row" {
  expect_finds("""
    eth0.«81.2.69.142» é1.«81.2.69.142» e\u{301}1.«81.2.69.142» 2027-12-31.«81.2.69.142»
    ip81.«2.69.142.25» ip«81.2.69.142».443 web-«01.81.2.69».142 服务器«1.81.2.69».142
    2027-01-«81.2.69.142».25 2027-1-«10.0.0.1».25 27-01-«10.0.0.1».25 2027-01-«010.0.0.1».25
    """)
}

test "IPv6 addresses" {
  expect_finds("""
    «2001:db8::1» [«2001:DB8::2»]:443 «fe80::1»%eth0 «2001:db8::»/32
    «2001:db8:0:0:0:0:0:1»:8080 «2001:db8::1»:54321 «2001:db8::1».443 «2001:db8::1»: refused
    addr:«2001:db8::1» IPv6:«2001:db8::1» 12:«2001:db8::1» 05:57:12:«fe80::1»
    «::ffff:10.0.0.1» «64:ff9b::10.0.0.1» «1:2:3:4:5:6:7:8» ::ffff:«010.0.0.1»
    """)
}

test "what only looks like an address" {
  expect_finds("""
    1.2.3 1.2.3.256 1.2.3.0004 1000.2.3.4 v1.2.3.4 .1.3.6.1.4.1.9.1.2 05:57:12.345
    std::vector Face::add a::b :: 00:1a:2b:3c:4d:5e
    43:51:43:a1:b5:fc:8b:b7:0a:3a:a9:b1:0f:66:73:a8
    """)
}

test "any address that's written out is found again" (address: Addr, has_port: Bool) {
  port = if has_port { ":80" } else { "" }
  text = address_text.write(address, port)
  found = address_text.ipv6_at(text + port, 0) else address_text.ipv4_at(text + port, 0)
  expect found == address_text.Found { address, end: text.size }
}

test "email addresses" {
  expect_finds("""
    «alice»@«acme».com <«bob.jones»@«mail».«acme».co.uk>, «a_b-c»@«163».com.
    «alice»+«news»@«acme».com?email=«bob»@«acme-labs».IO&x=1 /unsubscribe/«bob»@«acme».org/now
    '«o'brien»@«acme».com' b'«alice»@«acme».com' sending...«alice»@«acme».com --«bob»@«co».uk
    "«John Smith»"@«acme».com "«alice»@«acme».com" ***@«acme».com «root»@localhost
    «alice»@«server».«acme» «alice»@«info».com «alice»@«acme».com.1
    “«josé»@«bücher».de” «иван»@«почта».«рф» 用户«alice»@«acme».com登录 «张三»@«例子».«中国»
    """)
}

test "email addresses with signs in their usernames" {
  expect_finds("""
    «smith»&«jones»@«acme».com «alice»$@«acme».com «al»***@«acme».com «alice»%«globex.com»@«relay».org
    «alice_acme.com»#«EXT»#@«globex».«onmicrosoft».com "«Smith, John»"@«acme».com
    q=a+b&email=«alice»@«acme».com ***@«acme».«shop» <redacted>@«acme».«shop»
    N'«alice»@«acme».com' E'«alice»@«acme».com' «N'Diaye»@«acme».com /home/«N'diaye»/x
    """)
}

test "= is part of a username only if the address fills a pair of angle brackets" {
  expect_finds("""
    <«a»=«b»@«acme».com> <«SRS1»=«H»=«relay.net»==«H»=«acme.com»=«alice»@«relay».net> to=«c»@«acme».com
    <+«1555»=«acme.com»@«lists».org> <"«john smith»=«acme.com»"@«lists».org> <«a»=«b»@[«10.0.0.1»]>
    <SRS0=a/«Bc»=«TT»=«acme.com»=«alice»@«relay».net>
    <to=«alice»@«acme».com failed> <ok to=«alice»@«acme».com> to=«alice»@«acme».com> <a=b> <a=b@c> <
    <https://vendor.com/leave?email=«alice»@«acme».com> </users?email=«alice»@«acme».com>
    <to=«alice»@«acme».com,cc=«bob»@«acme».com> <to=«alice»@«acme».com
    """)
}

test "email addresses whose domains seem to end early" {
  expect_finds("""
    «alice»@«abc中文».com «alice»@«mail».«abc中文».com «alice»@«ip-10».«0».«0».«1».«acme».com
    «alice»@«db».«acme»登录 «alice»@«db».«acme»-«10.0.0.1»
    """)
}

test "email addresses beside IP addresses" {
  expect_finds("""
    «alice»@«10.0.0.1» «alice»@[«10.0.0.1»] «alice»@[IPv6:«2001:db8::1»] «alice»@«2001:db8::1»
    «10.0.0.1»-«alice»@«acme».com-«10.0.0.2» «2001:db8::1»@«pbx».«acme» «bob»@«acme».ca::200
    «alice»@«10».«0».«0».«1».«acme».com
    """)
}

test "what only looks like an email address" {
  expect_finds("""
    lodash@4.17.21 image@sha256:9f86 Object@1b6d3586 @pytest.fixture meet @ 5 a@ @b
    \{"id":1,"@odata.type":"x"}
    """)
}

test "home folders on Linux and macOS" {
  expect_finds("""
    /home/«alice»/notes.txt /Users/«Bob.Jones»/x /var/home/«a_b-c» (/home2/«josé») /home//«bob»
    PATH=/home/«alice»:/home/«bob», in /home/«alice». It's /home/«bob»'s disk
    file:///Users/«alice»/x ~«alice»/bin /home/users/«alice»/x /home/«alice»@«acme».com/x
    /home/«alice»/logs/«10.0.0.1».log /home/«alice»/home/«bob» /Users/«Alice» Error
    """)
}

test "home folders on Windows" {
  expect_finds(`C:\Users\«alice»\AppData c:\users\«tom» "C:\\Users\\«nancy»\\x" c:/users/«bob»/x`)
  expect_finds(`C:\Users\«john smith»\x /mnt/c/Users/«John Smith (Work)»/x \\wsl$\u\home\«bob»`)
  expect_finds(`C:\Documents and Settings\«Bob»\x and C:\Users\«John Smith» is full`)
  expect_finds(
    `copy C:\Users\«Alice» D:\x, C:\Users\«Alice» «Bob»@«acme».com, C:\Users\«bob» /home/«eve»`
  )
}

test "usernames that other systems have dressed up" {
  expect_finds("to=«bounce»+«alice»=«acme.com»@«lists».org")
  expect_finds(`/home/«CORP»/«alice»/x /home/«CORP»\«alice»/x /home/«CORP»/ /home/«Alice»/x`)
  expect_finds(`C:\Users\«ALICEJ~1»\x C:\Users\«ALICEJ~1» /home/«CORP»/home/«bob»`)
}

test "home folders one level down" {
  expect_finds("""
    /home/«acme.com»/«alice»/x /home/«Acme.Co.UK»/«bob» /Users/«corp.local»/«eve»@«acme».com/x
    /home/«a»/«alice»/x /home/«A»/«alice» /home/«a»/«Alice» /home/«É»/«élise» /home/users/«a»/«al»/x
    /home/«bob.li»/«notes»/x /home/«acme.com»/home/«bob» /home/«acme.com»/ /home/«a»/«a»/alice
    /home/«j»/notes /home/«1»/123 /home/«al»/alice /home/«bob.jones»/x /home/«com»/x /home/«é»/èa
    ~«a»/apps ~«bob.li»/notes /home/«alice»@«acme».com/notes /mnt/c/Users/«a»/AppData
    /home/«acme.com»/«10.0.0.1».log /home/«acme.com»/to-«2a00:1450:4009:81f:0:0:0:200e»
    """)
  expect_finds(`/home/«acme.com»\«alice»\x C:\Users\«a»\AppData C:\Users\«bob.li»\Desktop`)
}

test "home folders whose path may or may not be on Windows" {
  expect_finds("""
    mac:/Users/«CORP»/«alice»/x main.c:/home/«a»/«alice» Alice B:/home/«CORP»/«alice»:/bin/sh
    C:/Users/«ADMIN»/Desktop /c/Users/«bob.li»/Desktop nas:/home/«CORP»/«Bob Jones»/x
    /u/home/«CORP»/«2001:db8::1» nas:/home/«CORP»/«10.0.0.1»/x
    """)
}

test "the capitals of a name decide its form only where the path leaves that in doubt" {
  expect_finds("""
    nas:/home/«john» smith/x nas:/home/«John Smith»/x nas:/home/«john(work)»/x /home/«John» Smith/x
    mac:/Users/«john smith»/x mac:/Users/«CORP»/«john» smith/x mac:/Users/«CORP»/«john»(work)/x
    """)
}

test "home folders with no first slash" {
  expect_finds("""
    home/«alice»/ "Users/«Bob»/x" host:home/«alice»/x “home/«josé»/” a.home//«bob»/x home/«a»/«alice»
    home/«alice»@«acme».com/x home/«alice»@corp/x home/Users/«bob» home/«10.0.0.1»/24
    home/alice home/index.html home/a b/c home/ home/../x/ Home/a/x users/17/x home2/a/x
    smart-home/a/x go_home/a/x myhome/a/x 2home/a/x éhome/a/x 我home/a/x smart-home/users/17/x
    """)
  expect_finds(`C:\Users\«alice copied to home»/«alice»/x`)
}

test "other ways to write a home folder" {
  expect_finds(
    "~«élise»/x ~«张三»/x ~«_svc»/x /home/./«alice» /home/./home/«bob» /home/.ecryptfs/«alice»/.Private"
  )
  expect_finds(`C:\DOCUME~1\«alice»\x \\files\Home\«alice»\x /Home/Index`)
}

test "a Windows profile's name doesn't run on to a later slash" {
  expect_finds(`C:\Users\«alice» from «81.2.69.142»/24`)
  expect_finds(`cd C:\Users\«alice» && ./run`)
  expect_finds(`'C:\Users\«alice»' not in a/b (C:\Users\«alice») read/write`)
  expect_finds(`C:\Users\«Smith & Jones»\x C:\Users\«john q. public»/x C:\Users\«bob's pc 2»\x`)
}

test "what only looks like a home folder" {
  expect_finds("""
    /api/users/17 /homepage/x /home /home/ /Userspace/x ~/bin ~5/s ~later /home/*/x ~
    """)
}

test "a name needn't be UTF-8" {
  line = concat(["to jos", [0xe9], "@acme.com"])
  expect find_all(line).map(find => (find.start, find.end)) == [(3, 7), (8, 12)]
}

test "each find knows all of what it's part of" {
  (line, expected) = each(
    ("to=al+news@mx.acme.co.uk.", "al+news@mx.acme.co.uk"),
    (`"Al B"@acme.com <a=b@acme.com>`, `"Al B"@acme.com, a=b@acme.com`),
    ("***@acme.com", "@acme.com"),
    ("al@10.0.0.1 10.0.0.2:80", "al@10.0.0.1, 10.0.0.2"),
    ("al@[IPv6:2001:db8::1] ::ffff:10.0.0.1", "al@[IPv6:2001:db8::1], ::ffff:10.0.0.1"),
    ("/home/al+news/x ~bob/ /home/eve.+", "al+news, bob, eve"),
    (`/home/CORP/al /home/al@acme.com/x C:\Users\Al B\x`, "CORP, al, al@acme.com, Al B"),
  )
  var spans = find_all(line).map(find => "{line[find.part_of.start..find.part_of.end]}")
  spans.dedup()
  expect spans.join(", ") == expected
}

const awkward_pieces: List<Text> = [
  "a", "bob", "1", "25", "fe80", "com", "é", "张", "“", ".", ":", "::", "@", "+", "-", "_", "'",
  "\"", " ", "[", "10.0.0.1", "acme.com", "/", "\\", "/home/", "C:\\Users\\", "~", "Bob", "<", "=",
  ">", "home/",
]

test "the finds are in order, whatever the line holds" (picks: List<u8>, noise: List<u8>) {
  line = concat([spelled(picks, awkward_pieces), noise])
  var at = 0
  for find in find_all(line) {
    expect at <= find.start < find.end <= line.size
    expect 0 <= find.part_of.start <= find.start and find.end <= find.part_of.end <= line.size
    at = find.end
  }
}
