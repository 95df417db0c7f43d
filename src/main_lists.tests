// The `user` and `domain` lines of a list.
import server/scenarios { CommandResult, becomes_true, read_file, run_command, start_command }
import ./main_helpers { expect_hidden, failure, unchanged, with_known_map }

test "a listed user is hidden where it stands alone" with scenarios {
  list = "user bob\nuser ALICE\nuser Bob Jones\nuser bob.jones\nuser cora\n"
  expect_hidden(
    [
      (
        "sshd[123]: Accepted publickey for alice from 81.2.69.142 port 52144",
        "sshd[123]: Accepted publickey for cora.stanton from 73.48.47.80 port 52144",
      ),
      (
        "sudo: alice : PWD=/home/alice ; USER=root",
        "sudo: cora.stanton : PWD=/home/cora.stanton ; USER=root",
      ),
      (
        "Alice ALICE alice-laptop backup_alice.tar alice@laptop malice",
        "Cora.Stanton CORA.STANTON cora.stanton-laptop backup_cora.stanton.tar cora.stanton@laptop "
          + "malice",
      ),
      ("From: Bob Jones <bob.jones@acme.com>", "From: Boris.Jansen <derek.romano@harborbay.com>"),
      (
        "bob.jones, bob and cora wrote to alice@acme.com and tom",
        "derek.romano, bruno.ibarra and clara.thorne wrote to cora.stanton@harborbay.com and tom",
      ),
    ],
    list,
    added: ["Alice", "ALICE", "Bob%20Jones"],
  )
}

test "a listed domain is hidden as it is after an @" with scenarios {
  list = "user acme.com\ndomain acme\ndomain acme.com\ndomain web01\ndomain tom\nuser tom\n"
  expect_hidden(
    [
      (
        "web01 postfix: to=<tom@mx.acme.com>, relay=mx.acme.com[81.2.69.142]:25",
        "willowdock postfix: to=<enzo.kendall@marblegoods.harborbay.com>, "
          + "relay=marblegoods.harborbay.com[73.48.47.80]:25",
      ),
      (
        "https://acme.com/login /etc/nginx/acme.com.conf",
        "https://harborbay.com/login /etc/nginx/harborbay.com.conf",
      ),
      ("at com.acme.Billing for ACME on mx", "at com.harborbay.Billing for HARBORBAY on mx"),
      (
        "tom opened /home/acme.com/tom/ on tom.acme.com.",
        "enzo.kendall opened /home/selma.vaughn/enzo.kendall/ on fernworks.harborbay.com.",
      ),
    ],
    list,
    added: ["ACME"],
  )
}

test "a listed name is hidden among colors and escapes" with scenarios {
  list = "user alice\nuser tom\nuser Bob Jones\n"
  expect_hidden(
    [
      (
        `{"msg":"failed\nalice","who":"CORP\\tom"}`,
        `{"msg":"failed\ncora.stanton","who":"CORP\\enzo.kendall"}`,
      ),
      (`Account: CORP\tom`, `Account: CORP\enzo.kendall`),
      (`INFO\ttom`, `INFO\tenzo.kendall`),
      ("GET /find?q=for%20alice&by=Bob%20Jones", "GET /find?q=for%20cora.stanton&by=Boris.Jansen"),
      ("user \u{1b}[1malice\u{1b}[0m left", "user \u{1b}[1mcora.stanton\u{1b}[0m left"),
      ("用户alice登录", "用户cora.stanton登录"),
    ],
    list,
    added: ["Bob%20Jones"],
    respelled: [("Bob%20Jones", "Bob Jones")],
  )
}

test "what only looks like a listed name stays as it is" with scenarios {
  lines: List<Text> = [
    "malice alice2 2alice alices zoë",
    "notacme.com acme.community acme.org acme",
    "the admin is root",
  ]
  list = "# Customers\n\nuser alice  # the admin\n  domain   acme.com  \nuser zo\n"
  expect_hidden(unchanged(lines), list)
}

test "a reply about listed names is translated without the list" with scenarios {
  reply = "Ask Boris.Jansen why CORA.STANTON uses cora.stanton-laptop at 73.48.47.80.\n"
    + "Delete backup_cora.stanton.tar, and tell clara.thorne.\n"
  with_known_map("user alice\nuser Bob Jones", () => {
    _ = run_command("hide -m map --names list", input: "ALICE, Bob Jones, 81.2.69.142")
    expect run_command("restore -m map", input: reply) == CommandResult {
      stdout: "Ask Bob Jones why ALICE uses alice-laptop at 81.2.69.142.\n"
        + "Delete backup_alice.tar, and tell cora.\n",
    }
  })
}

test "a listed name is hidden as soon as its line is whole" with scenarios {
  with_known_map("user alice", () => {
    process = start_command("hide -m map --names list")
    process.type_text("for alice\nfor ali")
    expect becomes_true(1s, () => process.stdout() == "for cora.stanton\n")
    process.type_text("ce\n")
    expect becomes_true(1s, () => process.stdout() == "for cora.stanton\n".repeat(2))
  })
}

test "a bad list is refused before anything is printed or saved" with scenarios {
  with_known_map("user alice\n\nperson tom\n", () => {
    expect run_command("hide -m new --names list log")
      == failure(2, "line 3 of list isn't `user NAME`, `domain NAME` or `keep TEXT`")
    expect run_command("hide -m new --names x log") == failure(2, `"x": no such file or folder`)
    expect read_file("new") is none
  })
}
