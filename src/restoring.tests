import ./helpers { spelled }
import ./hiding
import ./list_format

// Translates a reply to this log.
fn restored(log: Str, reply: Str) -> Text {
  var mapping = Mapping.new([7; 16]), restorer = Restorer.new()
  _ = hiding.hide(edit mapping, log)
  restorer.restore(mapping, reply).utf8_lossy()
}

fn expect_round_trip(log: Str) {
  var mapping = Mapping.new([7; 16]), restorer = Restorer.new()
  hidden = hiding.hide(edit mapping, log)
  expect hidden != log.bytes
  expect restorer.restore(mapping, hidden).utf8_lossy() == log
}

const sample_log = "alice@acme.com from 81.2.69.142"

test "a stand-in is translated wherever it stands" {
  expect restored(sample_log, "Cora.Stanton's mail to mx.harborbay.com (73.48.47.80:25) bounced.")
    == "alice's mail to mx.acme.com (81.2.69.142:25) bounced."
  expect restored(sample_log, "Ask cora.stanton. Block ::ffff:73.48.47.80.")
    == "Ask alice. Block ::ffff:81.2.69.142."
}

test "what was never given out is left alone" {
  reply = "support@vendor.com, 8.8.8.8, 73.48.47.81, 173.48.47.80, decora.stanton, cora.stantons"
  expect restored(sample_log, reply) == reply

  longer_names = "to decora.stanton@vendor.com, x.decora.stanton, x.cora.stantons@vendor.com"
  expect restored(sample_log, longer_names) == longer_names
}

test "a subnet is translated if it holds a stand-in" {
  expect restored(sample_log, "73.48.47.0/24, 73.48.0.0/14 and 73.48.47.80/32")
    == "81.2.69.0/24, 81.0.0.0/14 and 81.2.69.142/32"
  expect restored("2001:db8::1", "3f13:5709::/32") == "2001:db8::/32"

  others = "73.48.46.0/24 73.48.47.0/26 73.48.47.1/24 73.48.47.0/33 73.48.47.0/24h 0.0.0.0/0 ::/0"
  expect restored(sample_log, others) == others
}

test "a stand-in that an earlier release began in a host's number is still translated" {
  expect restored("1.81.2.69", "web1.211.207.185.142") == "web1.81.2.69.142"
}

test "a log comes back as it was" {
  expect_round_trip(
    each(
      `alice@acme.com Alice@ACME.com aLiCe+x@Acme.co.uk C:\Users\John Smith\x /home/alice.`,
      "\"John Smith\"@acme.com 用户josé@例子.中国 10.0.0.1bob@acme.com ip10.0.0.1.443",
      "[2001:db8::1]:80 2001:db8::1:54321 2001:db8:0:0:0:0:0:1:8080 12:fe80::1%eth0",
      `%3Calice%40acme.com%2010.0.0.1 \nbob@acme.com\t2001:db8::1 #01210.0.0.1 \033[1mbob@x.org`,
      "'%10.0.0.1%' %2510.0.0.1 %252510.0.0.1 %2581.2.69.142 %252001:db8::1 =%25david@acme.com",
      "::ffff:10.0.0.1:8080 0:0:0:0:0:0:0:1 127.0.0.1",
    )
  )
}

test "a username comes back even if its stand-in runs into what's before it" {
  before = each("127.0.0.1", "::1", "2001:db8::1", "1.3.6.1.4.1", "bob@acme.com", "bob@db.acme")
  email = each(
    "_alice@acme.com",
    "_alice$@acme.com",
    "张三@acme.com",
    "张三+news@acme.com",
    "张三.%40acme.com",
    "_bob\u{1b}[m@acme.com",
  )
  expect_round_trip(before + email)
}

test "an address that starts with :: doesn't run into the stand-in before it" {
  expect_round_trip("/home/张::2:3:4:5:6:7:8")
}

test "any address that needs no gap before it comes back" (
  key: addresses.SecretKey,
  groups: [u16; 7],
  count: u8,
) {
  before = each("/home/张", "bob@db.acmé", "/home/a-")
  after = each("", ":54321", " ok")
  text = "::" + groups[..1 + Int(count) % 7].map(group => Int(group).hex(1)).join(":")
  var mapping = Mapping.new(key), restorer = Restorer.new()
  hidden = hiding.hide(edit mapping, before + text + after)
  reply = restorer.restore(mapping, hidden).utf8_lossy()
  expect reply.strip_prefix(before)?.strip_suffix(after) is some(address)
    and addr.parse(address) == addr.parse(text)
}

test "a subnet is translated to the one that its stand-in came from" (
  key: addresses.SecretKey,
  originals: List<Addr>,
  size: u8,
) {
  var mapping = Mapping.new(key), restorer = Restorer.new()
  stand_ins = originals.map(original => mapping.address_stand_in(original))
  for at, original in originals {
    length = Int(size) % if original is :v4(_) { 33 } else { 129 }
    real = addr.Net.new(original, length) else panic("the length fits")
    shown = addr.Net.new(stand_ins[at], length) else panic("the length fits")
    reply = restorer.restore(mapping, "block {shown.first}/{length}.").utf8_lossy()

    // If a subnet starts at a stand-in, that's translated, so the reply has bits after the prefix.
    (text, rest) = reply.trim_prefix("block ").cut('/')
    address = addr.parse(text) else panic("{text} isn't an address")
    expect rest == "{length}." and addr.Net.new(address, length) == real
  }
}

test "an address that's added after the first reply is translated in the next" {
  var mapping = Mapping.new([7; 16]), restorer = Restorer.new()
  for log in ["81.2.69.142", "2001:db8::1 81.2.69.7", "81.2.69.142 ::ffff:81.2.69.7"] {
    hidden = hiding.hide(edit mapping, log)
    expect restorer.restore(mapping, hidden).utf8_lossy() == log
  }
}

test "stand-ins that have run together come back, if the later names need no gap" (
  key: addresses.SecretKey,
  kinds: List<(Bool, u8)>,
) {
  (before, after) = each(("", ""), (`\n`, "@acme.com"), ("用户", ".log"), ("2001:db8::", " ok"))
  names: List<Text> = ["张三", "李四", "_svc", "-", "Ünal"]
  var mapping = Mapping.new(key), restorer = Restorer.new()
  var original = copy before, hidden = hiding.hide(edit mapping, before)
  for (is_user, pick) in kinds {
    name = spelled([pick], names)
    original.add(name)
    hidden.extend(mapping.name_stand_in(if is_user { :user } else { :label }, name))
  }

  expect restorer.restore(mapping, concat([hidden, after])).utf8_lossy() == original + after
}

test "no other word is cut in two" {
  var mapping = Mapping.new([7; 16]), restorer = Restorer.new()
  alice = mapping.name_stand_in(:user, "alice")
  zhang = mapping.name_stand_in(:user, "张三")
  reply = concat([alice, alice, " ", zhang, alice, " fr", zhang, " ", alice, zhang, "s"])
  expect restorer.restore(mapping, reply) == reply
}

test "a listed name comes back after a color whose start was taken for a username" {
  log = `C:\Users\\e[1mtom`
  var mapping = Mapping.new([7; 16]), restorer = Restorer.new()
  hidden = hiding.hide(edit mapping, log, list_format.read("user tom"))
  expect not hidden.contains("tom") and restorer.restore(mapping, hidden).utf8_lossy() == log
}
