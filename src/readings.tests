import ./decoding

test "how the four readings differ" {
  // Each row has a line, and then its text in each reading, in the order of `Reading.all`.
  row = each(
    [`INFO\ttom`, "INFO\ttom", "INFO\ttom", `INFO\ttom`, "INFO\ttom"],
    [`C:\d\tom`, `C:\d\tom`, `C:\d\tom`, `C:\d\tom`, "C:\\d\tom"],
    [`C:\d \e[1mx`, `C:\d \e[1mx`, `C:\d x`, `C:\d x`, `C:\d x`],
    [`C:\d zo\u00eb`, `C:\d zo\u00eb`, `C:\d zo\u00eb`, `C:\d zoë`, `C:\d zoë`],
    ["'%20x%20'", "' x '", "' x '", "'%20x '", "' x '"],
  )
  for at, reading in Reading.all {
    expect decoding.decode(row[0], reading).text.utf8_lossy() == row[at + 1]
  }
}
