// The command line, the input and the output.
import server/scenarios {
  CommandResult, becomes_true, read_file, run_command, start_command, write_file,
}
import ./main_helpers { failure, hidden_log, known_map, log, with_known_map, with_tool }

test "it reads a file or standard input" with scenarios {
  with_tool(() => {
    expect run_command("hide --map map log") == CommandResult { stdout: hidden_log }
    expect run_command("hide -m map", input: log) == CommandResult { stdout: hidden_log }
    expect run_command("hide -m map -", input: "a\r\nb") == CommandResult { stdout: "a\r\nb" }
    expect run_command("hide -m map") == CommandResult {}
  })
}

test "a line is printed as soon as it's whole" with scenarios {
  with_tool(() => {
    process = start_command("hide -m map")
    process.type_text("{log}ali")
    expect becomes_true(1s, () => process.stdout() == hidden_log)
    process.type_text(log.trim_prefix("ali"))
    expect becomes_true(1s, () => process.stdout() == hidden_log.repeat(2))
    process.close_input()
    expect process.wait_for_exit(1s) == 0
  })
}

test "a reader that goes away ends the tool with 141" with scenarios {
  with_tool(() => {
    process = start_command("hide -m map log")
    process.close_output()
    expect process.wait_for_exit(1m) == 141
  })
}

test "a mistake on the command line makes no mapping file" with scenarios {
  with_tool(() => {
    expect run_command("hide -m new x") == failure(2, `"x": no such file or folder`)
    expect read_file("new") is none
    expect run_command("hide log").exit_code == 2
  })
}

test "an option that's given twice is refused, and nothing is printed or saved" with scenarios {
  (arguments, option) = each(
    ("hide --map map --names list --names keep", "--names"),
    ("hide -m new --names=list log --names list", "--names"),
    ("suggest -m map --names list --names=keep", "--names"),
    ("hide --map map -m new", "--map"),
    ("hide -mnew -mnew", "--map"),
    ("--map=map hide --map new", "--map"),
    ("-m new restore -m map", "--map"),
    ("-m new -m map suggest", "--map"),
  )
  with_known_map("user alice", () => {
    write_file("keep", "keep home/feed")
    result = run_command(arguments, input: "alice opened /home/feed and /home/eve\n")
    expect result.exit_code == 2 and result.stdout.is_empty() and result.stderr.contains(option)
    expect read_file("map") == known_map and read_file("new") is none
  })
}

test "a log that can't be searched is refused" with scenarios {
  with_tool(() => {
    utf16 = concat([[0xff, 0xfe], log.bytes.flat_map(byte => [byte, 0])])
    expect run_command("hide -m map", input: utf16)
      == failure(2, "line 1 of the log is UTF-16, so convert it to UTF-8 text first")
    expect run_command("hide -m map", input: [0x1f, 0x8b, 8, 0])
      == failure(2, "line 1 of the log is gzip, so convert it to UTF-8 text first")
  })
}

test "what can't be searched is refused without its first bytes, or after plain text"
    with scenarios {
  unreadable = each(
    log.bytes.flat_map(byte => [byte, 0]),           // As from tail, which drops the mark.
    concat(["ok\n", [0x1f, 0x8b, 8, 0], "alice"]),   // As from cat app.log app.log.1.gz.
    concat([[4, 0x22, 0x4d, 0x18, 0x64], "alice"]),  // lz4
    concat(["ok\n", map_format.new_file([7; 16]), "user alice cora.stanton f2a495e5\n"]),
  )
  with_tool(() => {
    result = run_command("hide -m map", input: unreadable)
    expect result.exit_code == 2 and "ok\n".starts_with(result.stdout)
  })
}

test "a mapping file is refused as a log" with scenarios {
  with_known_map("", () => {
    expect run_command("hide -m map", input: known_map)
      == failure(2, "line 1 of the log starts a mapping file, which must never be sent")
  })
}

test "a long run stops at the line that it can't search" with scenarios {
  with_tool(() => {
    process = start_command("hide -m map")
    process.type_text(log)
    expect becomes_true(1s, () => process.stdout() == hidden_log)
    process.type_text(read_file("map") else "")
    expect process.wait_for_exit(1s) == 2 and process.stdout() == hidden_log
    expect process.stderr()
      == "standin: line 2 of the log starts a mapping file, which must never be sent\n"
  })
}

test "no piece of a UTF-16 log gets an original through" (
  plain_lines: u8,
  skipped: u8,
  is_big_endian: Bool,
) with scenarios {
  original = each("a@bc.de", "1.2.3.4", "/home/a")
  wide = "started\r\n{original}".bytes.flat_map(byte => if is_big_endian {
    [0, byte]
  } else {
    [byte, 0]
  })

  plain = "ok\n".repeat(Int(plain_lines))
  with_tool(() => {
    result = run_command("hide -m map", input: concat([plain, wide[Int(skipped) % 19..]]))
    expect result.exit_code == 2 and not result.stdout.replace("\0", "").contains(original)
  })
}
