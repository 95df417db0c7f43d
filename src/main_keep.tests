// The `keep` lines of a list, and the warnings about them.
import io
import server/scenarios {
  CommandResult, becomes_true, main_host, read_file, run_command, start_command, write_file,
}
import ./helpers { picked }
import ./main_helpers {
  expect_hidden, failure, hidden_log, known_map, log, with_files, with_known_map, with_tool,
}
import ./map_format

const harmless = "keep getty@tty1.service\nkeep Chrome/120.0.0.0\nkeep home/feed  # a route\n"

test "what's kept is printed as written, and isn't added to the mapping file" with scenarios {
  text = """
    Started getty@tty1.service.
    "GET /home/feed?page=2 HTTP/1.1" "Mozilla/5.0 Chrome/120.0.0.0 Safari/537.36"
    GET https://example.org/home/feed/7
    to=<support@vendor.com> Support@Vendor.COM ?to=support%40vendor.com
    Started \u{1b}[1mgetty\u{1b}[0m@tty1.service

    """
  empty_map = map_format.new_file([7; 16])
  with_files(empty_map, "{harmless}\n  keep   support@vendor.com  \n", () => {
    expect run_command("hide -m map --names list", input: text) == CommandResult { stdout: text }
    expect read_file("map") == empty_map
  })
}

test "what's beside kept text is still hidden" with scenarios {
  list = "{harmless}keep support@vendor.com\n"
  expect_hidden(
    [
      (
        `81.2.69.142 "GET /home/feed?u=alice%40acme.com" Chrome/120.0.0.0`,
        `73.48.47.80 "GET /home/feed?u=cora.stanton%40harborbay.com" Chrome/120.0.0.0`,
      ),
      (
        "getty@tty1.service: chdir /home/alice/feed",
        "getty@tty1.service: chdir /home/cora.stanton/feed",
      ),
      (
        "alice@acme.com,support@vendor.com,bob@acme.com",
        "cora.stanton@harborbay.com,support@vendor.com,bruno.ibarra@harborbay.com",
      ),
    ],
    list,
  )
}

test "what's only partly covered is replaced in full" with scenarios {
  list = "{harmless}keep acme.com\nkeep alice@acme\nkeep 81.2.69\n"
  expect_hidden(
    [
      (
        "serial-getty@tty1.service /home/feed-reader/x",
        "sofia.garner@topazline.sprucelabs /home/felix.ramsey/x",
      ),
      (
        "bob@acme.com alice@acme.com 81.2.69.142",
        "bruno.ibarra@harborbay.com cora.stanton@harborbay.com 73.48.47.80",
      ),
    ],
    list,
  )
}

test "a listed name is replaced everywhere but in kept text" with scenarios {
  list = "user feed\nuser bob\nuser bob jones\ndomain acme.com\n"
    + "keep home/feed\nkeep status.acme.com\nkeep ask bob\n"
  expect_hidden(
    [
      ("feed opened /home/feed and home/feed", "fiona.lowell opened /home/feed and home/feed"),
      (
        "status.acme.com eu.status.acme.com acme.com",
        "status.acme.com emberlink.cedarvale.harborbay.com harborbay.com",
      ),
      (
        "ask bob, or ask bob jones, or tell bob",
        "ask bob, or ask boris.jansen, or tell bruno.ibarra",
      ),
      (
        "feed can't open /home/feed. Is status.acme.com or eu.status.acme.com down?",
        "fiona.lowell can't open /home/feed. Is status.acme.com or "
          + "emberlink.cedarvale.harborbay.com down?",
      ),
    ],
    list,
  )
}

test "a keep entry with no text is refused" with scenarios {
  with_known_map("user alice\nkeep home/feed\nkeep  # nothing\n", () => {
    expect run_command("{each("hide", "suggest")} -m new --names list", input: "alice\n")
      == failure(2, "line 3 of list isn't `user NAME`, `domain NAME` or `keep TEXT`")
    expect read_file("new") is none
  })
}

fn clash_warning(line_number: Int) -> Text {
  "standin: line {line_number} of the list keeps text that restore would take for a stand-in.\n"
}

test "hide warns of kept text that restore would give to a customer" with scenarios {
  with_known_map("keep support@vendor.com\nkeep cora.stanton@vendor.com\nkeep home/feed\n", () => {
    kept = "wrote to cora.stanton@vendor.com and support@vendor.com\n"
    expect run_command("hide -m map --names list", input: "alice@acme.com {kept}")
      == CommandResult { stdout: "cora.stanton@harborbay.com {kept}", stderr: clash_warning(2) }
  })
}

// Some of these hold a stand-in of the logs below, and the others come close.
const clashing_texts: List<Text> = [
  "cora.stanton@vendor.com",
  "CORA.Stanton",
  "x cora.stanton cora.stanton",
  "decora.stanton",
  "status.harborbay.com",
  "harborbays.com",
  "73.48.47.80",
  "::ffff:73.48.47.80",
  "73.48.47.81",
  "73.48.0.0/16",
  "73.49.0.0/16",
  "0.0.0.0/0",
  "127.0.0.1",
  "3f13:5709::/32",
  "alice@acme.com",
  "home/feed",
]

const clashing_logs: List<Text> = [
  "/home/alice", "alice@acme.com", "81.2.69.142", "2001:db8::1", "127.0.0.1", "cora.stanton",
]

type Picks = List<u8> where it.size <= 6

fn log_of(picks: Picks) -> Text {
  picked(picks, clashing_logs).map(line => "{line}\n").join("")
}

test "hide warns once of each keep entry that restore would change, and of no other" (
  kept_picks: Picks,
  earlier_picks: Picks,
  own_picks: Picks,
  meanwhile_picks: Picks,
) with scenarios {
  texts = picked(kept_picks, clashing_texts)
  (earlier, own, meanwhile) = (log_of(earlier_picks), log_of(own_picks), log_of(meanwhile_picks))
  with_tool(() => {
    // The entries are on lines 3, 5, 7 and so on.
    write_file("list", "user bob\n" + texts.map(text => "# A comment\nkeep {text}\n").join(""))
    _ = run_command("hide -m map", input: earlier)
    process = start_command("hide -m map --names list")
    process.type_text("{own}end\n")
    expect becomes_true(1s, () => process.stdout().ends_with("end\n"))

    // Another run gives out stand-ins after this one's last line.
    _ = run_command("hide -m map", input: meanwhile)
    process.close_input()
    expect process.wait_for_exit(1s) == 0

    var warnings = ""
    for at, text in texts {
      if run_command("restore -m map", input: text).stdout != text {
        warnings.add(clash_warning(3 + 2 * at))
      }
    }

    expect process.stderr() == warnings
  })
}

test "an empty log gets the warning too, but suggest gives none" with scenarios {
  with_known_map("keep harborbay%2Ecom\n\nkeep harborbay.com", () => {
    expect run_command("hide -m map --names list")
      == CommandResult { stderr: clash_warning(1) + clash_warning(3) }
    expect run_command("suggest -m map --names list") == CommandResult {}
    expect read_file("map") == known_map
  })
}

test "hide still ends well if its mapping file goes after the last line, and warns" with scenarios {
  with_known_map("keep harborbay.com", () => {
    process = start_command("hide -m map --names list")
    process.type_text(log)
    expect becomes_true(1s, () => process.stdout() == hidden_log)
    if each(true, false) {
      main_host().run_function(() => io.rename("map", "moved"))
    } else {
      write_file("map", map_format.new_file([8; 16]))
    }

    process.close_input()
    expect process.wait_for_exit(1s) == 0 and process.stdout() == hidden_log
    expect process.stderr()
      == "standin: the mapping file can't be read again, so restore may change any kept text.\n"
        + clash_warning(1)
  })
}
