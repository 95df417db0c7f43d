const test_key: SecretKey = [7; 16]

fn Names.user(edit self, original: Str) -> Text {
  @stand_in(test_key, :user, original).utf8_lossy()
}

test "a stand-in looks like a name, and depends on the key" {
  var names = Names.new(), labels = Names.new(), others = Names.new()
  expect names.user("alice") == "cora.stanton"
  expect labels.stand_in(test_key, :label, "acme").utf8_lossy() == "harborbay"
  expect others.stand_in([8; 16], :user, "alice").utf8_lossy() != names.user("alice")
}

test "spellings that differ in their capitals get stand-ins that do too" {
  var names = Names.new()
  spellings: List<Text> = ["Éric", "ÉRIC", "éric", "éRic", "e\u{301}ric"]
  stand_ins = spellings.map(spelling => names.user(spelling))
  expect Set.of(stand_ins).size == spellings.size
  expect stand_ins.all(stand_in => stand_in.lower_ascii() == stand_ins[2])
  expect stand_ins[1] == stand_ins[2].upper_ascii()
}

test "a person who has the name that would be invented gets another" {
  var names = Names.new()
  expect not names.add("nora.holt", "nora.holt")
  expect names.add("alice", "nora.holt")
  expect not names.add("bob", "nora.holt")
  expect not names.add("alice", "omar.vance")
}

test "names don't run out" {
  kind = each(Kind.all)
  var names = Names.new()
  stand_ins = List.filled_by(30_000, n => names.stand_in(test_key, kind, "customer{n}"))
  expect Set.of(stand_ins).size == 30_000
}

test "capitals don't run out" {
  var names = Names.new()
  expect names.add("abcdefghijk", "ida.holt")
  for mask in 0..2048 {
    spelling = List.filled_by(11, i => u8(if ((mask >> i) & 1) == 1 { 65 + i } else { 97 + i }))
    expect names.stand_in(test_key, :user, spelling).starts_with_no_case_ascii("ida.holt")
  }

  expect names.originals.size == 2048
}
