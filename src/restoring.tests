import ./hiding

// Translates a reply to this log.
fn restored(log: Str, reply: Str) -> Text {
  var mapping = Mapping.new([7; 16]), restorer = Restorer.new()
  _ = hiding.hide(edit mapping, log)
  restorer.restore(mapping, reply).utf8_lossy()
}

fn expect_round_trip(log: Str) {
  var mapping = Mapping.new([7; 16]), restorer = Restorer.new()
  hidden = hiding.hide(edit mapping, log)
  expect hidden != log.bytes
  expect restorer.restore(mapping, hidden).utf8_lossy() == log
}

const sample_log = "alice@acme.com from 81.2.69.142"

test "a stand-in is translated wherever it stands" {
  expect restored(sample_log, "Cora.Stanton's mail to mx.harborbay.com (73.48.47.80:25) bounced.")
    == "alice's mail to mx.acme.com (81.2.69.142:25) bounced."
  expect restored(sample_log, "Ask cora.stanton. Block ::ffff:73.48.47.80.")
    == "Ask alice. Block ::ffff:81.2.69.142."
}

test "what was never given out is left alone" {
  reply = "support@vendor.com, 8.8.8.8, 73.48.47.81, 173.48.47.80, decora.stanton, cora.stantons"
  expect restored(sample_log, reply) == reply
}

test "a log comes back as it was" {
  expect_round_trip(
    each(
      `alice@acme.com Alice@ACME.com aLiCe+x@Acme.co.uk C:\Users\John Smith\x /home/alice.`,
      "\"John Smith\"@acme.com 用户josé@例子.中国 10.0.0.1bob@acme.com ip10.0.0.1.443",
      "[2001:db8::1]:80 2001:db8::1:54321 2001:db8:0:0:0:0:0:1:8080 12:fe80::1%eth0",
      `%3Calice%40acme.com%2010.0.0.1 \nbob@acme.com\t2001:db8::1 #01210.0.0.1 \033[1mbob@x.org`,
      "::ffff:10.0.0.1:8080 0:0:0:0:0:0:0:1 127.0.0.1",
    )
  )
}
