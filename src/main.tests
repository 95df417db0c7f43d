// These tests run the real main on a simulated machine.
import file_details
import tasks
import server/scenarios {
  CommandResult, check_concurrent, power_loss, becomes_true, main_host, read_file, run_command,
  start_command, write_file,
}
import ./mapping { Mapping }

const log = "alice@acme.com from 81.2.69.142\n"
const hidden_log = "cora.stanton@harborbay.com from 73.48.47.80\n"
const not_private = "map isn't private, so run chmod 600 on it first"

// A mapping file that's in use. Its key wouldn't give most of these names the same stand-ins.
const known_map = """
  standin-map-1 07070707070707070707070707070707 1f429070
  user alice cora.stanton f2a495e5
  user news ida.holt 7f4e865c
  user corp maya.ortega 263d2424
  user CORP MAYA.ORTEGA 8563f99e
  user admin hugo.weber d1e74f19
  user ADMIN HUGO.WEBER 2405fa26
  user john%20smith daria.oliveira 9b2fb53a
  user John%20Smith Daria.Oliveira 0928a915
  user john omar.reyes aa68e5d9
  user jos%C3%A9 vera.yilmaz 3530d560
  user david ravi.novak 5080b648
  user %E5%BC%A0%E4%B8%89 nora.blake 8823fc15
  user %E6%9D%8E%E5%9B%9B lars.costa e53abd64
  label acme harborbay 47ba506d
  label mail quillvale b9326292
  address 81.2.69.142 73.48.47.80 457c1772
  address 10.0.0.1 10.83.190.31 b93b9827
  address 2a00:1450::200e 310f:c112:9a31:d5eb:2904:6c7c:f1af:b8ea 249a4d09
  saved 9b2d9097 9803ccfa
  user tom enzo.kendall 1da9336e
  user nancy ingrid.maddox 8450f19f
  user rob oscar.petrov 2cc70000
  user root rafael.mehta 22c6a748
  user cora clara.thorne 3893f526
  user bob bruno.ibarra 0af73b01
  user bob.jones derek.romano 719a1651
  user bob%20jones boris.jansen 8aa91e75
  user %C3%A9mile elena.ellison 23ac97ed
  user a maya.gallo 628f5efa
  user j theo.rossi 64b29993
  user acme.com selma.vaughn 8c88c689
  user acme.de kenji.palmer 964929db
  user corp.local vera.adler b3a62072
  user dev-return-7-alice diego.foster fa351c54
  user srs0 silas.greer ec111aef
  user SRS0 SILAS.GREER 3420b00a
  user hhh hazel.rowland 4b9f2507
  user HHH HAZEL.ROWLAND 25fc32ad
  user tt tessa.lambert 1523ffc7
  user TT TESSA.LAMBERT 55e3da97
  user serial-getty sofia.garner 93dc1c6a
  user feed fiona.lowell 440c4b7f
  user feed-reader felix.ramsey 8027b29a
  label lists mapletech 4b38d50e
  label relay ravenport a8e4c703
  label mx marblegoods c10ab150
  label web01 willowdock 58607821
  label tom fernworks 4d900f01
  label tty1 topazline 62d98d24
  label service sprucelabs bfd3564b
  label eu emberlink 4f4d45b8
  label status cedarvale 22a6b678
  saved 362b74a4 5da4b13f

  """

// The machine starts with the files `log`, `list` and `map`, and the last is private.
fn with_files(map: Str, list: Str, scene: fn()) {
  scenarios.run(main, autostart: false, files: [("log", log), ("list", list), ("map", map)], () => {
    set_mode("map", 0o600)
    scene()
  })
}

// The mapping is empty, and its key is known.
fn with_tool(scene: fn()) { with_files(map_format.new_file([7; 16]), "", scene) }

fn with_known_map(list: Str, scene: fn()) { with_files(known_map, list, scene) }

// Each line is hidden as the text beside it, and comes back without the list. `added` has all the
// originals that `known_map` gains, and `unescaped` each spelling that doesn't come back as it was.
fn expect_hidden(
  lines: [(Text, Text)],
  list: Str = "",
  added: [Text] = [],
  unescaped: [(Text, Text)] = [],
) {
  end = each("\n", "")
  options = if list.is_empty() { each("", "--names list") } else { "--names list" }
  (original, hidden) =
    (lines.map(it => it.0).join("\n") + end, lines.map(it => it.1).join("\n") + end)
  var restored = copy original
  for (spelling, name) in unescaped { restored = restored.replace(spelling, name) }

  with_known_map(list, () => {
    expect run_command("hide -m map {options}", input: original) == CommandResult { stdout: hidden }
    expect run_command("restore -m map", input: hidden) == CommandResult { stdout: restored }

    map = read_file("map") else ""
    expect map.starts_with(known_map) and (map == known_map) == added.is_empty()
    pairs = map[known_map.size..].lines().filter(line => not line.starts_with("saved"))
    expect pairs.map(pair => "{pair.split(' ').list()[1]}") == added
  })
}

fn unchanged(lines: [Text]) -> List<(Text, Text)> { lines.map(line => (line, line)) }

// The change is synced, so that a power cut doesn't undo it.
fn set_mode(path: Path, mode: Int) {
  main_host().run_function(() => {
    file_details.chmod(path, mode)
    io.sync(path)
  })
}

fn failure(exit_code: Int, message: Str) -> CommandResult {
  CommandResult { exit_code, stderr: "standin: {message}\n" }
}

test "it reads a file or standard input" with scenarios {
  with_tool(() => {
    expect run_command("hide --map map log") == CommandResult { stdout: hidden_log }
    expect run_command("hide -m map", input: log) == CommandResult { stdout: hidden_log }
    expect run_command("hide -m map -", input: "a\r\nb") == CommandResult { stdout: "a\r\nb" }
    expect run_command("hide -m map") == CommandResult {}
  })
}

test "each new mapping file has stand-ins of its own, and keeps them" with scenarios {
  with_tool(() => {
    first = run_command("hide -m a log")
    expect first.stderr == "standin: started a new mapping file. Keep it private.\n"
    saved = read_file("a")
    expect run_command("hide -m a log") == CommandResult { stdout: first.stdout }
    expect read_file("a") == saved
    expect run_command("hide -m b log").stdout != first.stdout
  })
}

test "a reply is translated back" with scenarios {
  with_tool(() => {
    _ = run_command("hide -m map log")
    expect run_command("restore -m map", input: hidden_log) == CommandResult { stdout: log }
    expect run_command("restore -m x log") == failure(1, `"x": no such file or folder`)
    expect read_file("x") is none
  })
}

test "restore sees the stand-ins that are added while it runs" with scenarios {
  with_tool(() => {
    process = start_command("restore -m map")
    process.type_text("hello\n")
    expect becomes_true(1s, () => process.stdout() == "hello\n")
    _ = run_command("hide -m map log")
    process.type_text(hidden_log)
    expect becomes_true(1s, () => process.stdout() == "hello\n{log}")
  })
}

test "a line is printed as soon as it's whole" with scenarios {
  with_tool(() => {
    process = start_command("hide -m map")
    process.type_text("{log}ali")
    expect becomes_true(1s, () => process.stdout() == hidden_log)
    process.type_text(log.trim_prefix("ali"))
    expect becomes_true(1s, () => process.stdout() == hidden_log.repeat(2))
    process.close_input()
    expect process.wait_for_exit(1s) == 0
  })
}

test "a file that isn't a sound mapping is refused, and left alone" with scenarios {
  with_tool(() => {
    expect run_command("hide -m log map") == failure(1, "log isn't a mapping file")
    expect read_file("log") == log

    _ = run_command("hide -m map log")
    damaged = (read_file("map") else "").replace("acme", "acne")
    write_file("map", damaged)
    expect run_command("hide -m map log") == failure(1, "map is damaged at line 3")
    expect read_file("map") == damaged
  })
}

test "a mapping file that has lost a line is refused, and left alone" with scenarios {
  command = each("hide", "restore")
  with_tool(() => {
    _ = run_command("hide -m map log")
    _ = run_command("hide -m map", input: "bob@globex.com")
    damaged = (read_file("map") else "").replace("user alice cora.stanton f2a495e5\n", "")
    write_file("map", damaged)
    expect run_command("{command} -m map", input: hidden_log)
      == failure(1, "map is damaged: a line above line 4 is missing or out of place")
    expect read_file("map") == damaged
  })
}

test "hide refuses a mapping file that isn't private, and restore warns of it" with scenarios {
  mode = each(0o644, 0o640, 0o604, 0o620, 0o602)
  with_tool(() => {
    _ = run_command("hide -m map log")
    saved = read_file("map")
    set_mode("map", mode)
    for input in ["bob@globex.com\n", log, ""] {
      expect run_command("hide -m map", input: input) == failure(1, not_private)
    }

    expect run_command("restore -m map", input: hidden_log) == CommandResult {
      stdout: log,
      stderr: "standin: the mapping file isn't private. Make it so with chmod 600.\n",
    }

    expect read_file("map") == saved

    set_mode("map", 0o600)
    expect run_command("hide -m map log") == CommandResult { stdout: hidden_log }
  })
}

test "a run stops if its mapping file is opened to others" with scenarios {
  with_tool(() => {
    process = start_command("hide -m map")
    process.type_text(log)
    expect becomes_true(1s, () => process.stdout() == hidden_log)
    saved = read_file("map")
    set_mode("map", 0o644)
    process.type_text("bob@globex.com\n")
    expect process.wait_for_exit(1s) == 1 and process.stdout() == hidden_log
    expect process.stderr() == "standin: {not_private}\n" and read_file("map") == saved
  })
}

test "a log that can't be searched is refused" with scenarios {
  with_tool(() => {
    utf16 = concat([[0xff, 0xfe], log.bytes.flat_map(byte => [byte, 0])])
    expect run_command("hide -m map", input: utf16)
      == failure(2, "line 1 of the log is UTF-16, so convert it to UTF-8 text first")
    expect run_command("hide -m map", input: [0x1f, 0x8b, 8, 0])
      == failure(2, "line 1 of the log is gzip, so convert it to UTF-8 text first")
  })
}

test "what can't be searched is refused without its first bytes, or after plain text"
    with scenarios {
  unreadable = each(
    log.bytes.flat_map(byte => [byte, 0]),           // As from tail, which drops the mark.
    concat(["ok\n", [0x1f, 0x8b, 8, 0], "alice"]),   // As from cat app.log app.log.1.gz.
    concat([[4, 0x22, 0x4d, 0x18, 0x64], "alice"]),  // lz4
    concat(["ok\n", map_format.new_file([7; 16]), "user alice cora.stanton f2a495e5\n"]),
  )
  with_tool(() => {
    result = run_command("hide -m map", input: unreadable)
    expect result.exit_code == 2 and "ok\n".starts_with(result.stdout)
  })
}

test "a long run stops at the line that it can't search" with scenarios {
  with_tool(() => {
    process = start_command("hide -m map")
    process.type_text(log)
    expect becomes_true(1s, () => process.stdout() == hidden_log)
    process.type_text(read_file("map") else "")
    expect process.wait_for_exit(1s) == 2 and process.stdout() == hidden_log
    expect process.stderr()
      == "standin: line 2 of the log starts a mapping file, which must never be sent\n"
  })
}

test "no piece of a UTF-16 log gets an original through" (
  plain_lines: u8,
  skipped: u8,
  is_big_endian: Bool,
) with scenarios {
  original = each("a@bc.de", "1.2.3.4", "/home/a")
  wide = "started\r\n{original}".bytes.flat_map(byte => if is_big_endian {
    [0, byte]
  } else {
    [byte, 0]
  })

  plain = "ok\n".repeat(Int(plain_lines))
  with_tool(() => {
    result = run_command("hide -m map", input: concat([plain, wide[Int(skipped) % 19..]]))
    expect result.exit_code == 2 and not result.stdout.replace("\0", "").contains(original)
  })
}

test "a mistake on the command line makes no mapping file" with scenarios {
  with_tool(() => {
    expect run_command("hide -m new x") == failure(2, `"x": no such file or folder`)
    expect read_file("new") is none
    expect run_command("hide log").exit_code == 2
  })
}

test "an option that's given twice is refused, and nothing is printed or saved" with scenarios {
  (arguments, option) = each(
    ("hide --map map --names list --names keep", "--names"),
    ("hide -m new --names=list log --names list", "--names"),
    ("suggest -m map --names list --names=keep", "--names"),
    ("hide --map map -m new", "--map"),
    ("hide -mnew -mnew", "--map"),
    ("--map=map hide --map new", "--map"),
    ("-m new restore -m map", "--map"),
    ("-m new -m map suggest", "--map"),
  )
  with_known_map("user alice", () => {
    write_file("keep", "keep home/feed")
    result = run_command(arguments, input: "alice opened /home/feed and /home/eve\n")
    expect result.exit_code == 2 and result.stdout.is_empty() and result.stderr.contains(option)
    expect read_file("map") == known_map and read_file("new") is none
  })
}

test "a reader that goes away ends the tool with 141" with scenarios {
  with_tool(() => {
    process = start_command("hide -m map log")
    process.close_output()
    expect process.wait_for_exit(1m) == 141
  })
}

test "whatever fails, what was printed can be translated back" with scenarios {
  map = each("map", "new")
  with_tool(() => {
    // The second run may build on what the first one left half done.
    printed = simulate(() => [0, 1].map(_ => run_command("hide -m {map} log").stdout))
    power_loss()
    for text in printed {
      if text.ends_with("\n") {
        expect run_command("restore -m {map}", input: text).stdout == log
      }
    }

    again = run_command("hide -m {map} log")
    expect again.exit_code == 0 and printed.all(text => again.stdout.starts_with(text))
  })
}

test "an earlier release's mapping file keeps its stand-ins, whatever fails" with scenarios {
  with_tool(() => {
    // The key would give alice another name.
    write_file("map", map_format.new_file([7; 16]) + "user alice ida.holt 8abe05e1\nsaved\n")
    set_mode("map", 0o600)
    printed = simulate(() => run_command("hide -m map", input: "/home/alice\n").stdout)
    power_loss()
    expect "/home/ida.holt\n".starts_with(printed)
    expect run_command("hide -m map", input: "/home/alice")
      == CommandResult { stdout: "/home/ida.holt" }

    write_file("map", (read_file("map") else "").replace("user alice ida.holt 8abe05e1\n", ""))
    expect run_command("restore -m map", input: "ida.holt")
      == failure(1, "map is damaged: a line above line 3 is missing or out of place")
  })
}

test "a torn end is cut off before more is added" with scenarios {
  with_tool(() => {
    write_file("map", map_format.new_file([7; 16]) + "user bob ida.h")
    expect run_command("hide -m map log") == CommandResult { stdout: hidden_log }
    expect run_command("restore -m map", input: hidden_log) == CommandResult { stdout: log }
  })
}

// Returns two users who would each get the same stand-in if they came first.
fn rivals() -> (Text, Text) {
  var seen = Map<List<u8>, Text>(), number = 0
  loop {
    var alone = Mapping.new([7; 16])
    user = "user{number}"
    if seen.put(alone.name_stand_in(:user, user), user) is some(rival) { return (rival, user) }
    number += 1
  }
}

test "two runs at once never give out the same stand-in" with scenarios {
  (a, b) = rivals()
  second = each("hide -m map", "restore -m map")
  with_tool(() => {
    check_concurrent("hide -m map", second, first_input: "/home/{a}", second_input: "/home/{b}")
  })
}

test "a long run sees what another has given out meanwhile" with scenarios {
  (a, b) = rivals()
  with_tool(() => {
    process = start_command("hide -m map")
    process.type_text("\n")
    expect becomes_true(1s, () => process.stdout() == "\n")
    other = run_command("hide -m map", input: "/home/{a}\n").stdout
    process.type_text("/home/{b}\n")
    process.close_input()
    expect process.wait_for_exit(1s) == 0
    expect run_command("restore -m map", input: other + process.stdout()).stdout
      == "/home/{a}\n\n/home/{b}\n"
  })
}

test "runs that start a mapping file at once agree on its key" with scenarios {
  with_tool(() => {
    results = simulate(only: [], () => tasks.map_index(3, _ => run_command("hide -m new log")))
    expect results.all(result => result.exit_code == 0 and result.stdout == results[0].stdout)
  })
}

test "a run stops if its mapping file is replaced" with scenarios {
  with_tool(() => {
    _ = run_command("hide -m other", input: "{log}bob@globex.com")
    process = start_command("hide -m map")
    process.type_text(log)
    expect becomes_true(1s, () => process.stdout() == hidden_log)
    write_file("map", each(read_file("other") else "", map_format.new_file([7; 16])))
    process.type_text(log)
    expect process.wait_for_exit(1s) == 1 and process.stdout() == hidden_log
    expect process.stderr() == "standin: map was replaced or edited during the run\n"
  })
}

test "a run stops if its mapping file is moved, and puts nothing in its place" with scenarios {
  with_tool(() => {
    process = start_command("hide -m map")
    process.type_text(log)
    expect becomes_true(1s, () => process.stdout() == hidden_log)
    main_host().run_function(() => io.rename("map", "moved"))
    process.type_text(log)
    expect process.wait_for_exit(1s) == 1 and process.stdout() == hidden_log
    expect read_file("map") is none
  })
}

test "a link to a mapping file that isn't there is refused, and makes no file" with scenarios {
  with_tool(() => {
    main_host().run_function(() => file_details.make_symlink("away", "link"))
    expect run_command("hide -m link log").exit_code == 1
    expect read_file("away") is none
  })
}

test "a run stops if its mapping file loses a line meanwhile" with scenarios {
  (command, input, output) = each(("hide", log, hidden_log), ("restore", hidden_log, log))
  with_tool(() => {
    _ = run_command("hide -m map log")
    process = start_command("{command} -m map")
    process.type_text(input)
    expect becomes_true(1s, () => process.stdout() == output)
    write_file("map", (read_file("map") else "").replace("label acme harborbay 47ba506d\n", ""))
    process.type_text(input)
    expect process.wait_for_exit(1s) == 1 and process.stdout() == output
    expect process.stderr() == "standin: map was replaced or edited during the run\n"
  })
}

test "a bounce address doesn't show its owner" with scenarios {
  expect_hidden([
    (
      "from=<dev-return-7-alice=acme.com@lists.org>, size=512",
      "from=<diego.foster=selma.vaughn@mapletech.org>, size=512",
    ),
    (
      "from=<SRS0=HHH=TT=acme.com=alice@relay.net>",
      "from=<SILAS.GREER=HAZEL.ROWLAND=TESSA.LAMBERT=selma.vaughn=cora.stanton@ravenport.net>",
    ),
    (
      `{"from":"\u003cdev-return-7-alice=acme.com@lists.org\u003e"}`,
      `{"from":"\u003cdiego.foster=selma.vaughn@mapletech.org\u003e"}`,
    ),
    (
      "to=alice@acme.com to=<alice@acme.com> <to=alice@acme.com failed> <a=b>",
      "to=cora.stanton@harborbay.com to=<cora.stanton@harborbay.com> "
        + "<to=cora.stanton@harborbay.com failed> <a=b>",
    ),
  ])
}

test "a home folder one level down doesn't show its user" with scenarios {
  expect_hidden([
    ("/home/acme.com/alice/.bashrc", "/home/selma.vaughn/cora.stanton/.bashrc"),
    (
      "PWD=/home/corp.local/tom ; HOME=/home/acme.de/nancy/src",
      "PWD=/home/vera.adler/enzo.kendall ; HOME=/home/kenji.palmer/ingrid.maddox/src",
    ),
    ("/home/a/alice/notes.txt", "/home/maya.gallo/cora.stanton/notes.txt"),
    (
      "/home/j/notes.txt /home/bob.jones/notes.txt",
      "/home/theo.rossi/notes.txt /home/derek.romano/notes.txt",
    ),
  ])
}

test "a backup's listing doesn't show its users" with scenarios {
  expect_hidden([
    ("home/alice/", "home/cora.stanton/"),
    (
      "tar: home/alice/notes.txt: file changed as we read it",
      "tar: home/cora.stanton/notes.txt: file changed as we read it",
    ),
    (
      `rsync: open "Users/tom/Desktop/a.txt" failed`,
      `rsync: open "Users/enzo.kendall/Desktop/a.txt" failed`,
    ),
    ("home/acme.com/nancy/.profile", "home/selma.vaughn/ingrid.maddox/.profile"),
  ])
}

test "what only looks like a backup's listing stays as it is" with scenarios {
  lines: List<Text> = [
    "Rendering home/index.html",
    "GET smart-home/devices/7 myhome/alice/x go_home/a/b",
    "GET /api/users/17/posts <a=b>",
  ]
  expect_hidden(unchanged(lines))
}

test "an Azure account isn't taken for somebody else" with scenarios {
  expect_hidden([
    (`logon AzureAD\tom@acme.com ok`, `logon AzureAD\enzo.kendall@harborbay.com ok`),
    (
      `user="MicrosoftAccount\nancy@acme.com"`,
      `user="MicrosoftAccount\ingrid.maddox@harborbay.com"`,
    ),
    (`azuread\rob@acme.com`, `azuread\oscar.petrov@harborbay.com`),
    (`{"user":"AzureAD\\tom@acme.com"}`, `{"user":"AzureAD\\enzo.kendall@harborbay.com"}`),
    (`INFO\ttom@acme.com`, `INFO\tenzo.kendall@harborbay.com`),
  ])
}

test "what only looks like a listed name stays as it is" with scenarios {
  lines: List<Text> = [
    "malice alice2 2alice alices zoë",
    "notacme.com acme.community acme.org acme",
    "the admin is root",
  ]
  list = "# Customers\n\nuser alice  # the admin\n  domain   acme.com  \nuser zo\n"
  expect_hidden(unchanged(lines), list)
}

test "a listed user is hidden where it stands alone" with scenarios {
  list = "user bob\nuser ALICE\nuser Bob Jones\nuser bob.jones\nuser cora\n"
  expect_hidden(
    [
      (
        "sshd[123]: Accepted publickey for alice from 81.2.69.142 port 52144",
        "sshd[123]: Accepted publickey for cora.stanton from 73.48.47.80 port 52144",
      ),
      (
        "sudo: alice : PWD=/home/alice ; USER=root",
        "sudo: cora.stanton : PWD=/home/cora.stanton ; USER=root",
      ),
      (
        "Alice ALICE alice-laptop backup_alice.tar alice@laptop malice",
        "Cora.Stanton CORA.STANTON cora.stanton-laptop backup_cora.stanton.tar cora.stanton@laptop "
          + "malice",
      ),
      ("From: Bob Jones <bob.jones@acme.com>", "From: Boris.Jansen <derek.romano@harborbay.com>"),
      (
        "bob.jones, bob and cora wrote to alice@acme.com and tom",
        "derek.romano, bruno.ibarra and clara.thorne wrote to cora.stanton@harborbay.com and tom",
      ),
    ],
    list,
    added: ["Alice", "ALICE", "Bob%20Jones"],
  )
}

test "a reply about listed names is translated without the list" with scenarios {
  reply = "Ask Boris.Jansen why CORA.STANTON uses cora.stanton-laptop at 73.48.47.80.\n"
    + "Delete backup_cora.stanton.tar, and tell clara.thorne.\n"
  with_known_map("user alice\nuser Bob Jones", () => {
    _ = run_command("hide -m map --names list", input: "ALICE, Bob Jones, 81.2.69.142")
    expect run_command("restore -m map", input: reply) == CommandResult {
      stdout: "Ask Bob Jones why ALICE uses alice-laptop at 81.2.69.142.\n"
        + "Delete backup_alice.tar, and tell cora.\n",
    }
  })
}

test "a listed domain is hidden as it is after an @" with scenarios {
  list = "user acme.com\ndomain acme\ndomain acme.com\ndomain web01\ndomain tom\nuser tom\n"
  expect_hidden(
    [
      (
        "web01 postfix: to=<tom@mx.acme.com>, relay=mx.acme.com[81.2.69.142]:25",
        "willowdock postfix: to=<enzo.kendall@marblegoods.harborbay.com>, "
          + "relay=marblegoods.harborbay.com[73.48.47.80]:25",
      ),
      (
        "https://acme.com/login /etc/nginx/acme.com.conf",
        "https://harborbay.com/login /etc/nginx/harborbay.com.conf",
      ),
      ("at com.acme.Billing for ACME on mx", "at com.harborbay.Billing for HARBORBAY on mx"),
      (
        "tom opened /home/acme.com/tom/ on tom.acme.com.",
        "enzo.kendall opened /home/selma.vaughn/enzo.kendall/ on fernworks.harborbay.com.",
      ),
    ],
    list,
    added: ["ACME"],
  )
}

test "a listed name is hidden among colors and escapes" with scenarios {
  list = "user alice\nuser tom\nuser Bob Jones\n"
  expect_hidden(
    [
      (
        `{"msg":"failed\nalice","who":"CORP\\tom"}`,
        `{"msg":"failed\ncora.stanton","who":"CORP\\enzo.kendall"}`,
      ),
      (`Account: CORP\tom`, `Account: CORP\enzo.kendall`),
      (`INFO\ttom`, `INFO\tenzo.kendall`),
      ("GET /find?q=for%20alice&by=Bob%20Jones", "GET /find?q=for%20cora.stanton&by=Boris.Jansen"),
      ("user \u{1b}[1malice\u{1b}[0m left", "user \u{1b}[1mcora.stanton\u{1b}[0m left"),
      ("用户alice登录", "用户cora.stanton登录"),
    ],
    list,
    added: ["Bob%20Jones"],
    unescaped: [("Bob%20Jones", "Bob Jones")],
  )
}

test "a bad list is refused before anything is printed or saved" with scenarios {
  with_known_map("user alice\n\nperson tom\n", () => {
    expect run_command("hide -m new --names list log")
      == failure(2, "line 3 of list isn't `user NAME`, `domain NAME` or `keep TEXT`")
    expect run_command("hide -m new --names x log") == failure(2, `"x": no such file or folder`)
    expect read_file("new") is none
  })
}

test "a listed name is hidden as soon as its line is whole" with scenarios {
  with_known_map("user alice", () => {
    process = start_command("hide -m map --names list")
    process.type_text("for alice\nfor ali")
    expect becomes_true(1s, () => process.stdout() == "for cora.stanton\n")
    process.type_text("ce\n")
    expect becomes_true(1s, () => process.stdout() == "for cora.stanton\n".repeat(2))
  })
}

test "suggest drafts a list from the mapping file and all of the log" with scenarios {
  text = """
    Accepted publickey for gail from 81.2.69.142
    Alice ran sudo as root on mx.acme.com
    alice asked ACME about https://acme.com/login
    Bob Jones and cora met dave
    sent to gail@globex.org from /home/tom/notes.txt

    """
  with_known_map("user Bob Jones\nuser cora\n", () => {
    write_file("log", text)
    expect run_command("suggest -m map --names list {each("-", "log")}", input: text)
      == CommandResult {
        stdout: "domain acme.com # 2\nuser alice # 2\ndomain acme # 1\nuser gail # 1\n"
          + "user root # 1\n",
      }

    expect read_file("map") == known_map
  })
}

test "suggest warns of a missing mapping file, and makes none" with scenarios {
  with_tool(() => {
    write_file(
      "log",
      """
        user=erin host=db.globex.co.uk
        user=erin host=globex.co.uk
        user=frank
        erin@globex.co.uk opened /home/gail/x
        """,
    )
    expect run_command("suggest -m new log") == CommandResult {
      stdout: "domain globex.co.uk # 2\nuser erin # 2\n",
      stderr: "standin: there's no mapping file, so only this log's names are known.\n",
    }

    expect read_file("new") is none
  })
}

test "suggest reads a mapping file that's torn or isn't private, and leaves it so" with scenarios {
  with_tool(() => {
    torn = "{known_map}user eve id"
    write_file("map", torn)
    set_mode("map", 0o644)
    expect run_command("suggest -m map", input: "eve tom") == CommandResult {
      stdout: "user tom # 1\n",
      stderr: "standin: the mapping file isn't private. Make it so with chmod 600.\n",
    }

    expect read_file("map") == torn
  })
}

test "suggest refuses what hide refuses" with scenarios {
  (options, input, exit_code) = each(
    ("-m damaged", "alice", 1),
    ("-m log", "alice", 1),
    ("-m map --names list", "alice", 2),
    ("-m map nowhere", "", 2),
    ("-m map", "ok\nPK\u{3}\u{4}", 2),
  )
  with_known_map("person tom", () => {
    write_file("damaged", known_map.replace("acme", "acne"))
    result = run_command("suggest {options}", input: input)
    expect result.exit_code == exit_code and result.stdout.is_empty()
    expect result.stderr == run_command("hide {options}", input: input).stderr
  })
}

test "runs with lists share a mapping file with each other and with suggest" with scenarios {
  (a, b) = rivals()
  second = each("hide -m map --names list", "suggest -m map")
  with_tool(() => {
    write_file("list", "user {a}\nuser {b}")
    check_concurrent("hide -m map --names list", second, first_input: a, second_input: "{a} {b}")
  })
}

const harmless = "keep getty@tty1.service\nkeep Chrome/120.0.0.0\nkeep home/feed  # a route\n"

test "what's kept is printed as written, and isn't added to the mapping file" with scenarios {
  text = """
    Started getty@tty1.service.
    "GET /home/feed?page=2 HTTP/1.1" "Mozilla/5.0 Chrome/120.0.0.0 Safari/537.36"
    GET https://example.org/home/feed/7
    to=<support@vendor.com> Support@Vendor.COM ?to=support%40vendor.com
    Started \u{1b}[1mgetty\u{1b}[0m@tty1.service

    """
  empty_map = map_format.new_file([7; 16])
  with_files(empty_map, "{harmless}\n  keep   support@vendor.com  \n", () => {
    expect run_command("hide -m map --names list", input: text) == CommandResult { stdout: text }
    expect read_file("map") == empty_map
  })
}

test "what's beside kept text is still hidden" with scenarios {
  list = "{harmless}keep support@vendor.com\n"
  expect_hidden(
    [
      (
        `81.2.69.142 "GET /home/feed?u=alice%40acme.com" Chrome/120.0.0.0`,
        `73.48.47.80 "GET /home/feed?u=cora.stanton%40harborbay.com" Chrome/120.0.0.0`,
      ),
      (
        "getty@tty1.service: chdir /home/alice/feed",
        "getty@tty1.service: chdir /home/cora.stanton/feed",
      ),
      (
        "alice@acme.com,support@vendor.com,bob@acme.com",
        "cora.stanton@harborbay.com,support@vendor.com,bruno.ibarra@harborbay.com",
      ),
    ],
    list,
  )
}

test "what's only partly covered is replaced in full" with scenarios {
  list = "{harmless}keep acme.com\nkeep alice@acme\nkeep 81.2.69\n"
  expect_hidden(
    [
      (
        "serial-getty@tty1.service /home/feed-reader/x",
        "sofia.garner@topazline.sprucelabs /home/felix.ramsey/x",
      ),
      (
        "bob@acme.com alice@acme.com 81.2.69.142",
        "bruno.ibarra@harborbay.com cora.stanton@harborbay.com 73.48.47.80",
      ),
    ],
    list,
  )
}

test "a listed name is replaced everywhere but in kept text" with scenarios {
  list = "user feed\nuser bob\nuser bob jones\ndomain acme.com\n"
    + "keep home/feed\nkeep status.acme.com\nkeep ask bob\n"
  expect_hidden(
    [
      ("feed opened /home/feed and home/feed", "fiona.lowell opened /home/feed and home/feed"),
      (
        "status.acme.com eu.status.acme.com acme.com",
        "status.acme.com emberlink.cedarvale.harborbay.com harborbay.com",
      ),
      (
        "ask bob, or ask bob jones, or tell bob",
        "ask bob, or ask boris.jansen, or tell bruno.ibarra",
      ),
      (
        "feed can't open /home/feed. Is status.acme.com or eu.status.acme.com down?",
        "fiona.lowell can't open /home/feed. Is status.acme.com or "
          + "emberlink.cedarvale.harborbay.com down?",
      ),
    ],
    list,
  )
}

test "a keep entry with no text is refused" with scenarios {
  with_known_map("user alice\nkeep home/feed\nkeep  # nothing\n", () => {
    expect run_command("{each("hide", "suggest")} -m new --names list", input: "alice\n")
      == failure(2, "line 3 of list isn't `user NAME`, `domain NAME` or `keep TEXT`")
    expect read_file("new") is none
  })
}

test "suggest neither learns from kept text nor counts it" with scenarios {
  text = """
    session opened for user alice(uid=1000)
    Started user@1000.service
    alice opened /home/alice/Alice in Wonderland.txt

    """
  with_known_map("keep user@1000.service\nkeep alice in wonderland\n", () => {
    result = run_command("suggest -m {each("new", "map")} --names list", input: text)
    expect result.exit_code == 0 and result.stdout == "user alice # 2\n"
  })
}

test "a home folder after a colon or a one-letter folder doesn't show its user" with scenarios {
  expect_hidden([
    ("PATH=/usr/bin:/home/CORP/alice/bin", "PATH=/usr/bin:/home/MAYA.ORTEGA/cora.stanton/bin"),
    ("jar:file:/home/acme.com/alice/app.jar", "jar:file:/home/selma.vaughn/cora.stanton/app.jar"),
    (
      "x:*:1001:1001:Staff:/home/CORP/alice:/bin/bash",
      "x:*:1001:1001:Staff:/home/MAYA.ORTEGA/cora.stanton:/bin/bash",
    ),
    ("/u/home/a/alice/x", "/u/home/maya.gallo/cora.stanton/x"),
    ("rsync nas:/home/alice backup/today", "rsync nas:/home/cora.stanton backup/today"),
    ("C:/Users/John Smith/x", "C:/Users/Daria.Oliveira/x"),
    ("/c/Users/John Smith/x", "/c/Users/Daria.Oliveira/x"),
  ])
}

test "strace's octal escapes let no original through" with scenarios {
  expect_hidden(
    [
      (`"from\01181.2.69.142\012"`, `"from\01173.48.47.80\012"`),
      (`"from\081.2.69.142\0"`, `"from\073.48.47.80\0"`),
      (`"user\0alice\0"`, `"user\0cora.stanton\0"`),
      (`open "/mnt/Bob\040Jones/x"`, `open "/mnt/Boris.Jansen/x"`),
      (`"open /home/\303\251mile\0"`, `"open /home/elena.ellison\0"`),
      (`"\0alice@acme.com\0pw"`, `"\0cora.stanton@harborbay.com\0pw"`),
      (`"C:\dump\101.2.3.4"`, `"C:\dump\108.220.109.75"`),
      (`"\\172.16.0.1\share"`, `"\\172.30.223.135\share"`),
    ],
    list: "user alice\nuser Bob Jones\n",
    added: ["Bob%20Jones", "101.2.3.4", "172.16.0.1"],
    unescaped: [(`Bob\040Jones`, "Bob Jones"), (`\303\251mile`, "émile")],
  )
}

test "an address after a host's number or a date isn't shown" with scenarios {
  templates: List<Text> = [
    "flows.eth0.IP.bytes", "flows.web01.IP.bytes", "node3.IP.nip.io", "dump.2027-01-06.IP.pcap",
    "dump.2027-01-16.IP.pcap", "ipIP", "from IP.25", "host-IP.25",
  ]
  expect_hidden(
    templates.map(line => (line.replace("IP", "81.2.69.142"), line.replace("IP", "73.48.47.80")))
  )
}

test "what only looks like a path, an escape or an address stays as it is" with scenarios {
  lines: List<Text> = [
    "PATH=/usr/bin:/bin eth0.100 web01.1.2 dump.2027-01-06.1.pcap",
    `write(1, "a\0b\011c\040d\012", 8)`,
    "oid 1.3.6.1.4.1 v1.2.3.4",
  ]
  expect_hidden(unchanged(lines))
}

fn clash_warning(line_number: Int) -> Text {
  "standin: line {line_number} of the list keeps text that restore would take for a stand-in.\n"
}

test "hide warns of kept text that restore would give to a customer" with scenarios {
  with_known_map("keep support@vendor.com\nkeep cora.stanton@vendor.com\nkeep home/feed\n", () => {
    kept = "wrote to cora.stanton@vendor.com and support@vendor.com\n"
    expect run_command("hide -m map --names list", input: "alice@acme.com {kept}")
      == CommandResult { stdout: "cora.stanton@harborbay.com {kept}", stderr: clash_warning(2) }
  })
}

// Some of these hold a stand-in of the logs below, and the others come close.
const clashing_texts: List<Text> = [
  "cora.stanton@vendor.com",
  "CORA.Stanton",
  "x cora.stanton cora.stanton",
  "decora.stanton",
  "status.harborbay.com",
  "harborbays.com",
  "73.48.47.80",
  "::ffff:73.48.47.80",
  "73.48.47.81",
  "73.48.0.0/16",
  "73.49.0.0/16",
  "0.0.0.0/0",
  "127.0.0.1",
  "3f13:5709::/32",
  "alice@acme.com",
  "home/feed",
]

const clashing_logs: List<Text> = [
  "/home/alice", "alice@acme.com", "81.2.69.142", "2001:db8::1", "127.0.0.1", "cora.stanton",
]

type Picks = List<u8> where it.size <= 6

fn picked(picks: Picks, choices: [Text]) -> List<Text> {
  picks.map(pick => choices[Int(pick) % choices.size])
}

fn log_of(picks: Picks) -> Text {
  picked(picks, clashing_logs).map(line => "{line}\n").join("")
}

test "hide warns once of each keep entry that restore would change, and of no other" (
  kept_picks: Picks,
  earlier_picks: Picks,
  own_picks: Picks,
  meanwhile_picks: Picks,
) with scenarios {
  texts = picked(kept_picks, clashing_texts)
  (earlier, own, meanwhile) = (log_of(earlier_picks), log_of(own_picks), log_of(meanwhile_picks))
  with_tool(() => {
    // The entries are on lines 3, 5, 7 and so on.
    write_file("list", "user bob\n" + texts.map(text => "# A comment\nkeep {text}\n").join(""))
    _ = run_command("hide -m map", input: earlier)
    process = start_command("hide -m map --names list")
    process.type_text("{own}end\n")
    expect becomes_true(1s, () => process.stdout().ends_with("end\n"))

    // Another run gives out stand-ins after this one's last line.
    _ = run_command("hide -m map", input: meanwhile)
    process.close_input()
    expect process.wait_for_exit(1s) == 0

    var warnings = ""
    for at, text in texts {
      if run_command("restore -m map", input: text).stdout != text {
        warnings.add(clash_warning(3 + 2 * at))
      }
    }

    expect process.stderr() == warnings
  })
}

test "an empty log gets the warning too, but suggest gives none" with scenarios {
  with_known_map("keep harborbay%2Ecom\n\nkeep harborbay.com", () => {
    expect run_command("hide -m map --names list")
      == CommandResult { stderr: clash_warning(1) + clash_warning(3) }
    expect run_command("suggest -m map --names list") == CommandResult {}
    expect read_file("map") == known_map
  })
}

test "hide still ends well if its mapping file goes after the last line, and warns" with scenarios {
  with_known_map("keep harborbay.com", () => {
    process = start_command("hide -m map --names list")
    process.type_text(log)
    expect becomes_true(1s, () => process.stdout() == hidden_log)
    if each(true, false) {
      main_host().run_function(() => io.rename("map", "moved"))
    } else {
      write_file("map", map_format.new_file([8; 16]))
    }

    process.close_input()
    expect process.wait_for_exit(1s) == 0 and process.stdout() == hidden_log
    expect process.stderr()
      == "standin: the mapping file can't be read again, so restore may change any kept text.\n"
        + clash_warning(1)
  })
}
