// The mapping file: making it, refusing it, crashes, and runs that share it.
import file_details
import io
import tasks
import server/scenarios {
  CommandResult, becomes_true, check_concurrent, main_host, power_loss, read_file, run_command,
  start_command, write_file,
}
import ./main_helpers {
  failure, hidden_log, known_map, log, rivals, set_mode, with_files, with_tool,
}
import ./map_format

const not_private = "map isn't private, so run chmod 600 on it first"

test "each new mapping file has stand-ins of its own, and keeps them" with scenarios {
  with_tool(() => {
    first = run_command("hide -m a log")
    expect first.stderr == "standin: started a new mapping file. Keep it private.\n"
    saved = read_file("a")
    expect run_command("hide -m a log") == CommandResult { stdout: first.stdout }
    expect read_file("a") == saved
    expect run_command("hide -m b log").stdout != first.stdout
  })
}

test "a link to a mapping file that isn't there is refused, and makes no file" with scenarios {
  with_tool(() => {
    main_host().run_function(() => file_details.make_symlink("away", "link"))
    expect run_command("hide -m link log").exit_code == 1
    expect read_file("away") is none
  })
}

test "a file that isn't a sound mapping is refused, and left alone" with scenarios {
  with_tool(() => {
    expect run_command("hide -m log map") == failure(1, "log isn't a mapping file")
    expect read_file("log") == log

    _ = run_command("hide -m map log")
    damaged = (read_file("map") else "").replace("acme", "acne")
    write_file("map", damaged)
    expect run_command("hide -m map log") == failure(1, "map is damaged at line 3")
    expect read_file("map") == damaged
  })
}

test "restore refuses a mapping file with a changed byte" with scenarios {
  with_files(known_map.replace("label acme", "label acne"), "", () => {
    expect run_command("restore -m map", input: "cora.stanton\n")
      == failure(1, "map is damaged at line 15")
  })
}

test "a mapping file that has lost a line is refused, and left alone" with scenarios {
  command = each("hide", "restore")
  with_tool(() => {
    _ = run_command("hide -m map log")
    _ = run_command("hide -m map", input: "bob@globex.com")
    damaged = (read_file("map") else "").replace("user alice cora.stanton f2a495e5\n", "")
    write_file("map", damaged)
    expect run_command("{command} -m map", input: hidden_log)
      == failure(1, "map is damaged: a line above line 4 is missing or out of place")
    expect read_file("map") == damaged
  })
}

test "hide refuses a mapping file that isn't private, and restore warns of it" with scenarios {
  mode = each(0o644, 0o640, 0o604, 0o620, 0o602)
  with_tool(() => {
    _ = run_command("hide -m map log")
    saved = read_file("map")
    set_mode("map", mode)
    for input in ["bob@globex.com\n", log, ""] {
      expect run_command("hide -m map", input: input) == failure(1, not_private)
    }

    expect run_command("restore -m map", input: hidden_log) == CommandResult {
      stdout: log,
      stderr: "standin: the mapping file isn't private. Make it so with chmod 600.\n",
    }

    expect read_file("map") == saved

    set_mode("map", 0o600)
    expect run_command("hide -m map log") == CommandResult { stdout: hidden_log }
  })
}

test "a run stops if its mapping file is opened to others" with scenarios {
  with_tool(() => {
    process = start_command("hide -m map")
    process.type_text(log)
    expect becomes_true(1s, () => process.stdout() == hidden_log)
    saved = read_file("map")
    set_mode("map", 0o644)
    process.type_text("bob@globex.com\n")
    expect process.wait_for_exit(1s) == 1 and process.stdout() == hidden_log
    expect process.stderr() == "standin: {not_private}\n" and read_file("map") == saved
  })
}

test "a run stops if its mapping file is replaced" with scenarios {
  with_tool(() => {
    _ = run_command("hide -m other", input: "{log}bob@globex.com")
    process = start_command("hide -m map")
    process.type_text(log)
    expect becomes_true(1s, () => process.stdout() == hidden_log)
    write_file("map", each(read_file("other") else "", map_format.new_file([7; 16])))
    process.type_text(log)
    expect process.wait_for_exit(1s) == 1 and process.stdout() == hidden_log
    expect process.stderr() == "standin: map was replaced or edited during the run\n"
  })
}

test "a run stops if its mapping file is moved, and puts nothing in its place" with scenarios {
  with_tool(() => {
    process = start_command("hide -m map")
    process.type_text(log)
    expect becomes_true(1s, () => process.stdout() == hidden_log)
    main_host().run_function(() => io.rename("map", "moved"))
    process.type_text(log)
    expect process.wait_for_exit(1s) == 1 and process.stdout() == hidden_log
    expect read_file("map") is none
  })
}

test "a run stops if its mapping file loses a line meanwhile" with scenarios {
  (command, input, output) = each(("hide", log, hidden_log), ("restore", hidden_log, log))
  with_tool(() => {
    _ = run_command("hide -m map log")
    process = start_command("{command} -m map")
    process.type_text(input)
    expect becomes_true(1s, () => process.stdout() == output)
    write_file("map", (read_file("map") else "").replace("label acme harborbay 47ba506d\n", ""))
    process.type_text(input)
    expect process.wait_for_exit(1s) == 1 and process.stdout() == output
    expect process.stderr() == "standin: map was replaced or edited during the run\n"
  })
}

test "whatever fails, what was printed can be translated back" with scenarios {
  map = each("map", "new")
  with_tool(() => {
    // The second run may build on what the first one left half done.
    printed = simulate(() => [0, 1].map(_ => run_command("hide -m {map} log").stdout))
    power_loss()
    for text in printed {
      if text.ends_with("\n") {
        expect run_command("restore -m {map}", input: text).stdout == log
      }
    }

    again = run_command("hide -m {map} log")
    expect again.exit_code == 0 and printed.all(text => again.stdout.starts_with(text))
  })
}

test "an earlier release's mapping file keeps its stand-ins, whatever fails" with scenarios {
  with_tool(() => {
    // The key would give alice another name.
    write_file("map", map_format.new_file([7; 16]) + "user alice ida.holt 8abe05e1\nsaved\n")
    set_mode("map", 0o600)
    printed = simulate(() => run_command("hide -m map", input: "/home/alice\n").stdout)
    power_loss()
    expect "/home/ida.holt\n".starts_with(printed)
    expect run_command("hide -m map", input: "/home/alice")
      == CommandResult { stdout: "/home/ida.holt" }

    write_file("map", (read_file("map") else "").replace("user alice ida.holt 8abe05e1\n", ""))
    expect run_command("restore -m map", input: "ida.holt")
      == failure(1, "map is damaged: a line above line 3 is missing or out of place")
  })
}

test "a torn end is cut off before more is added" with scenarios {
  with_tool(() => {
    write_file("map", map_format.new_file([7; 16]) + "user bob ida.h")
    expect run_command("hide -m map log") == CommandResult { stdout: hidden_log }
    expect run_command("restore -m map", input: hidden_log) == CommandResult { stdout: log }
  })
}

test "runs that start a mapping file at once agree on its key" with scenarios {
  with_tool(() => {
    results = simulate(only: [], () => tasks.map_index(3, _ => run_command("hide -m new log")))
    expect results.all(result => result.exit_code == 0 and result.stdout == results[0].stdout)
  })
}

test "two runs at once never give out the same stand-in" with scenarios {
  (a, b) = rivals()
  second = each("hide -m map", "restore -m map")
  with_tool(() => {
    check_concurrent("hide -m map", second, first_input: "/home/{a}", second_input: "/home/{b}")
  })
}

test "runs with lists share a mapping file with each other and with suggest" with scenarios {
  (a, b) = rivals()
  second = each("hide -m map --names list", "suggest -m map")
  with_tool(() => {
    write_file("list", "user {a}\nuser {b}")
    check_concurrent("hide -m map --names list", second, first_input: a, second_input: "{a} {b}")
  })
}

test "a long run sees what another has given out meanwhile" with scenarios {
  (a, b) = rivals()
  with_tool(() => {
    process = start_command("hide -m map")
    process.type_text("\n")
    expect becomes_true(1s, () => process.stdout() == "\n")
    other = run_command("hide -m map", input: "/home/{a}\n").stdout
    process.type_text("/home/{b}\n")
    process.close_input()
    expect process.wait_for_exit(1s) == 0
    expect run_command("restore -m map", input: other + process.stdout()).stdout
      == "/home/{a}\n\n/home/{b}\n"
  })
}

test "restore sees the stand-ins that are added while it runs" with scenarios {
  with_tool(() => {
    process = start_command("restore -m map")
    process.type_text("hello\n")
    expect becomes_true(1s, () => process.stdout() == "hello\n")
    _ = run_command("hide -m map log")
    process.type_text(hidden_log)
    expect becomes_true(1s, () => process.stdout() == "hello\n{log}")
  })
}
