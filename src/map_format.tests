const test_key: SecretKey = [7; 16]

// Returns a file that was written in two turns, and the mapping that it holds.
fn sample() -> (List<u8>, Mapping) {
  var file = new_file(test_key), contents = Contents.read(file)
  for name in ["alice", "José Smith"] {
    _ = contents.mapping.name_stand_in(:user, name)
    _ = contents.mapping.name_stand_in(:label, "acme")
    _ = contents.mapping.address_stand_in(:v4(0x5102_458e))
    lines = contents.new_lines()
    contents.advance(lines)
    mark = contents.saved_mark()
    contents.advance(mark)
    file.add(lines + mark)
  }

  (file.into_bytes(), contents.mapping)
}

test "the format of version 1" {
  expect sample().0.utf8_lossy() == """
    standin-map-1 07070707070707070707070707070707 1f429070
    user alice cora.stanton f2a495e5
    label acme harborbay 47ba506d
    address 81.2.69.142 73.48.47.80 457c1772
    saved 4ff34a62 8283d018
    user jos%C3%A9%20smith stefan.schafer a4335892
    user Jos%C3%A9%20Smith Stefan.Schafer 86a4940f
    saved 7587fc13 87f35e80

    """
}

// The same sample, as earlier releases wrote it.
const earlier_file = """
  standin-map-1 07070707070707070707070707070707 1f429070
  user alice cora.stanton f2a495e5
  label acme harborbay 47ba506d
  address 81.2.69.142 73.48.47.80 457c1772
  saved
  user jos%C3%A9%20smith stefan.schafer a4335892
  user Jos%C3%A9%20Smith Stefan.Schafer 86a4940f
  saved

  """

test "an earlier release's file is read, and is covered by the next mark" {
  contents = Contents.read(earlier_file)
  expect contents.mapping == sample().1 and contents.size == earlier_file.size
  expect not contents.ends_saved

  marked = earlier_file + contents.saved_mark()
  expect Contents.read(marked).ends_saved
  expect Contents.read(
    marked.replace("user alice cora.stanton f2a495e5\n", "")
  ) fails :changed_above(8)
}

test "what's written reads back" (
  key: SecretKey,
  names: List<(Kind, List<u8>)>,
  ips: List<addr.Addr>,
) {
  var contents = Contents.read(new_file(key))
  for (kind, name) in names { _ = contents.mapping.name_stand_in(kind, name) }
  for ip in ips { _ = contents.mapping.address_stand_in(ip) }

  again = Contents.read(new_file(key) + contents.new_lines())
  expect again.mapping == contents.mapping
  expect again.new_lines() == ""
}

test "a torn end is left out" {
  (file, mapping) = sample()
  torn = each(
    "user bob",
    "user bob ida.holt 00000000\n",
    "\0\0\0\nuser b",
    "sav",
    "saved 1f42",
    "saved 1f42\0\0\0\0\0\0\0\0\09070\n",
  )
  contents = Contents.read(concat([file, torn]))
  expect contents.mapping == mapping and contents.size == file.size
}

test "a changed byte is either refused or harmless" {
  (latest_file, mapping) = sample()
  file = each(latest_file, copy earlier_file.bytes)
  for at in 0..file.size {
    for byte in [u8(0), '\n', ' ', file[at] ^ 1] {
      var changed = copy file
      changed[at] = byte
      contents = Contents.read(changed) catch _ { continue }
      expect contents.mapping == mapping
    }
  }
}

test "no bytes or lines can go unnoticed from above the last mark" {
  file = sample().0
  last_mark = file.size - mark_size
  for start in 0..last_mark {
    for end in start + 1..=last_mark {
      expect Contents.read(concat([file[..start], file[end..]])) fails Unreadable(_)
    }
  }
}

test "a line that's repeated or moved is refused" {
  lines = sample().0.split_inclusive('\n').map(line => copy line)
  (from, to) = (each(0..lines.size - 1), each(0..lines.size - 1))
  var changed = copy lines
  if from == to { changed.insert(to, lines[from]) } else { changed.swap(from, to) }
  expect Contents.read(changed.join([])) fails Unreadable(_)
}

test "a pair that contradicts the rest is refused" {
  pair = each("user bob cora.stanton", "user alice ida.holt", "address 8.8.8.8 9.9.9.9", "pet a b")
  expect Contents.read(concat([sample().0, sealed(pair)])) fails :damaged(9)
}

test "another kind of file is refused" {
  expect Contents.read(each("", "a log\n", "standin-map-2 x\n")) fails :not_a_mapping_file
}
