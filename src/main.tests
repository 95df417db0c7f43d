// These tests run the real main on a simulated machine.
import server/scenarios {
  CommandResult, becomes_true, read_file, run_command, start_command, write_file,
}

const log = "alice@acme.com from 81.2.69.142\n"
const hidden_log = "cora.stanton@harborbay.com from 73.48.47.80\n"

// The machine starts with a log, and an empty mapping whose key is known.
fn with_tool(scene: fn()) {
  empty_map = map_format.new_file([7; 16])
  scenarios.run(main, autostart: false, files: [("log", log), ("map", empty_map[..])], scene)
}

fn failure(exit_code: Int, message: Str) -> CommandResult {
  CommandResult { exit_code, stderr: "standin: {message}\n" }
}

test "it reads a file or standard input" with scenarios {
  with_tool(() => {
    expect run_command("hide --map map log") == CommandResult { stdout: hidden_log }
    expect run_command("hide -m map", input: log) == CommandResult { stdout: hidden_log }
    expect run_command("hide -m map -", input: "a\r\nb") == CommandResult { stdout: "a\r\nb" }
    expect run_command("hide -m map") == CommandResult {}
  })
}

test "each new mapping file has stand-ins of its own, and keeps them" with scenarios {
  with_tool(() => {
    first = run_command("hide -m a log")
    expect first.stderr == "standin: started a new mapping file. Keep it private.\n"
    saved = read_file("a")
    expect run_command("hide -m a log") == CommandResult { stdout: first.stdout }
    expect read_file("a") == saved
    expect run_command("hide -m b log").stdout != first.stdout
  })
}

test "a reply is translated back" with scenarios {
  with_tool(() => {
    _ = run_command("hide -m map log")
    expect run_command("restore -m map", input: hidden_log) == CommandResult { stdout: log }
    expect run_command("restore -m x log") == failure(1, `"x": no such file or folder`)
    expect read_file("x") is none
  })
}

test "restore sees the stand-ins that are added while it runs" with scenarios {
  with_tool(() => {
    process = start_command("restore -m map")
    process.type_text("hello\n")
    expect becomes_true(1s, () => process.stdout() == "hello\n")
    _ = run_command("hide -m map log")
    process.type_text(hidden_log)
    expect becomes_true(1s, () => process.stdout() == "hello\n{log}")
  })
}

test "a line is printed as soon as it's whole" with scenarios {
  with_tool(() => {
    process = start_command("hide -m map")
    process.type_text("{log}ali")
    expect becomes_true(1s, () => process.stdout() == hidden_log)
    process.type_text(log.trim_prefix("ali"))
    expect becomes_true(1s, () => process.stdout() == hidden_log.repeat(2))
    process.close_input()
    expect process.wait_for_exit(1s) == 0
  })
}

test "a file that isn't a sound mapping is refused, and left alone" with scenarios {
  with_tool(() => {
    expect run_command("hide -m log map") == failure(1, "log isn't a mapping file")
    expect read_file("log") == log

    _ = run_command("hide -m map log")
    damaged = (read_file("map") else "").replace("acme", "acne")
    write_file("map", damaged)
    expect run_command("hide -m map log") == failure(1, "map is damaged at line 3")
    expect read_file("map") == damaged
  })
}

test "a mistake on the command line makes no mapping file" with scenarios {
  with_tool(() => {
    expect run_command("hide -m new x") == failure(2, `"x": no such file or folder`)
    expect read_file("new") is none
    expect run_command("hide log").exit_code == 2
  })
}

test "a reader that goes away ends the tool with 141" with scenarios {
  with_tool(() => {
    process = start_command("hide -m map log")
    process.close_output()
    expect process.wait_for_exit(1m) == 141
  })
}
