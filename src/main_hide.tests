// What `hide` finds without a list, and how `restore` translates it.
import server/scenarios { CommandResult, read_file, run_command }
import ./main_helpers {
  expect_hidden, failure, hidden_log, log, unchanged, with_known_map, with_tool,
}

test "a reply is translated back" with scenarios {
  with_tool(() => {
    _ = run_command("hide -m map log")
    expect run_command("restore -m map", input: hidden_log) == CommandResult { stdout: log }
    expect run_command("restore -m x log") == failure(1, `"x": no such file or folder`)
    expect read_file("x") is none
  })
}

test "a reply is translated wherever a stand-in starts" with scenarios {
  (reply, expected) = each(
    (
      "Block 73.48.47.0/24 and ::ffff:73.48.47.80, but not 73.48.46.0/24 or 8.8.8.8.",
      "Block 81.2.69.0/24 and ::ffff:81.2.69.142, but not 73.48.46.0/24 or 8.8.8.8.",
    ),
    ("[310f:c112:9a31:d5eb:2904:6c7c:f1af:b8ea]:443", "[2a00:1450::200e]:443"),
    (
      `q=%2510.83.190.31 "\010.83.190.31" "\073.48.47.80" ip73.48.47.80`,
      `q=%2510.0.0.1 "\010.0.0.1" "\081.2.69.142" ip81.2.69.142`,
    ),
    (
      "Cora.Stanton's mail, not decora.stanton's or 173.48.47.80's",
      "alice's mail, not decora.stanton's or 173.48.47.80's",
    ),
    ("用户nora.blakelars.costa登录", "用户张三李四登录"),
  )
  with_known_map("", () => {
    expect run_command("restore -m map", input: reply) == CommandResult { stdout: expected }
  })
}

test "an address gets its stand-in however it's written" with scenarios {
  expect_hidden(
    [
      (
        "81.2.69.142 81.2.69.143 081.002.069.142:80 ::ffff:81.2.69.142",
        "73.48.47.80 73.48.47.81 73.48.47.80:80 ::ffff:73.48.47.80",
      ),
      (
        "[2a00:1450::200e]:443 2A00:1450:0:0:0:0:0:200E",
        "[310f:c112:9a31:d5eb:2904:6c7c:f1af:b8ea]:443 310f:c112:9a31:d5eb:2904:6c7c:f1af:b8ea",
      ),
      (
        "alice+news@mail.acme.co.uk alice@10.0.0.1 ***@acme.com",
        "cora.stanton+ida.holt@quillvale.harborbay.co.uk cora.stanton@10.83.190.31 "
          + "***@harborbay.com",
      ),
    ],
    added: ["81.2.69.143", "::ffff:81.2.69.142"],
    respelled: [
      ("081.002.069.142", "81.2.69.142"),
      ("2A00:1450:0:0:0:0:0:200E", "2a00:1450::200e"),
    ],
  )
}

test "an address after a host's number or a date isn't shown" with scenarios {
  templates: List<Text> = [
    "flows.eth0.IP.bytes", "flows.web01.IP.bytes", "node3.IP.nip.io", "dump.2027-01-06.IP.pcap",
    "dump.2027-01-16.IP.pcap", "ipIP", "from IP.25", "host-IP.25",
  ]
  expect_hidden(
    templates.map(line => (line.replace("IP", "81.2.69.142"), line.replace("IP", "73.48.47.80")))
  )
}

test "a bounce address doesn't show its owner" with scenarios {
  expect_hidden([
    (
      "from=<dev-return-7-alice=acme.com@lists.org>, size=512",
      "from=<diego.foster=selma.vaughn@mapletech.org>, size=512",
    ),
    (
      "from=<SRS0=HHH=TT=acme.com=alice@relay.net>",
      "from=<SILAS.GREER=HAZEL.ROWLAND=TESSA.LAMBERT=selma.vaughn=cora.stanton@ravenport.net>",
    ),
    (
      `{"from":"\u003cdev-return-7-alice=acme.com@lists.org\u003e"}`,
      `{"from":"\u003cdiego.foster=selma.vaughn@mapletech.org\u003e"}`,
    ),
    (
      "to=alice@acme.com to=<alice@acme.com> <to=alice@acme.com failed> <a=b>",
      "to=cora.stanton@harborbay.com to=<cora.stanton@harborbay.com> "
        + "<to=cora.stanton@harborbay.com failed> <a=b>",
    ),
  ])
}

test "an Azure account isn't taken for somebody else" with scenarios {
  expect_hidden([
    (`logon AzureAD\tom@acme.com ok`, `logon AzureAD\enzo.kendall@harborbay.com ok`),
    (
      `user="MicrosoftAccount\nancy@acme.com"`,
      `user="MicrosoftAccount\ingrid.maddox@harborbay.com"`,
    ),
    (`azuread\rob@acme.com`, `azuread\oscar.petrov@harborbay.com`),
    (`{"user":"AzureAD\\tom@acme.com"}`, `{"user":"AzureAD\\enzo.kendall@harborbay.com"}`),
    (`INFO\ttom@acme.com`, `INFO\tenzo.kendall@harborbay.com`),
  ])
}

test "the start of a path decides how many words and names its home folder has" with scenarios {
  expect_hidden([
    (
      `C:\Users\john smith\Desktop ~alice/bin /home/.ecryptfs/alice/.Private`,
      `C:\Users\daria.oliveira\Desktop ~cora.stanton/bin /home/.ecryptfs/cora.stanton/.Private`,
    ),
    ("C:/Users/ADMIN/Desktop", "C:/Users/HUGO.WEBER/Desktop"),
    ("C:/home/CORP/alice", "C:/home/MAYA.ORTEGA/cora.stanton"),
    ("mac:/Users/john smith/x", "mac:/Users/daria.oliveira/x"),
    ("nas:/home/John Smith/x", "nas:/home/Daria.Oliveira/x"),
    ("nas:/home/CORP/John Smith/x", "nas:/home/MAYA.ORTEGA/Daria.Oliveira/x"),
    ("nas:/home/john smith/x", "nas:/home/omar.reyes smith/x"),  // This is a known limit.
  ])
}

test "a home folder one level down doesn't show its user" with scenarios {
  expect_hidden([
    ("/home/acme.com/alice/.bashrc", "/home/selma.vaughn/cora.stanton/.bashrc"),
    (
      "PWD=/home/corp.local/tom ; HOME=/home/acme.de/nancy/src",
      "PWD=/home/vera.adler/enzo.kendall ; HOME=/home/kenji.palmer/ingrid.maddox/src",
    ),
    ("/home/a/alice/notes.txt", "/home/maya.gallo/cora.stanton/notes.txt"),
    (
      "/home/j/notes.txt /home/bob.jones/notes.txt",
      "/home/theo.rossi/notes.txt /home/derek.romano/notes.txt",
    ),
  ])
}

test "a home folder after a colon or a one-letter folder doesn't show its user" with scenarios {
  expect_hidden([
    ("PATH=/usr/bin:/home/CORP/alice/bin", "PATH=/usr/bin:/home/MAYA.ORTEGA/cora.stanton/bin"),
    ("jar:file:/home/acme.com/alice/app.jar", "jar:file:/home/selma.vaughn/cora.stanton/app.jar"),
    (
      "x:*:1001:1001:Staff:/home/CORP/alice:/bin/bash",
      "x:*:1001:1001:Staff:/home/MAYA.ORTEGA/cora.stanton:/bin/bash",
    ),
    ("/u/home/a/alice/x", "/u/home/maya.gallo/cora.stanton/x"),
    ("rsync nas:/home/alice backup/today", "rsync nas:/home/cora.stanton backup/today"),
    ("C:/Users/John Smith/x", "C:/Users/Daria.Oliveira/x"),
    ("/c/Users/John Smith/x", "/c/Users/Daria.Oliveira/x"),
  ])
}

test "a backup's listing doesn't show its users" with scenarios {
  expect_hidden([
    ("home/alice/", "home/cora.stanton/"),
    (
      "tar: home/alice/notes.txt: file changed as we read it",
      "tar: home/cora.stanton/notes.txt: file changed as we read it",
    ),
    (
      `rsync: open "Users/tom/Desktop/a.txt" failed`,
      `rsync: open "Users/enzo.kendall/Desktop/a.txt" failed`,
    ),
    ("home/acme.com/nancy/.profile", "home/selma.vaughn/ingrid.maddox/.profile"),
  ])
}

test "originals are hidden among escapes, wildcards and colors" with scenarios {
  expect_hidden(
    [
      (
        "LIKE '%81.2.69.142%' OR LIKE '%david@acme.com%'",
        "LIKE '%73.48.47.80%' OR LIKE '%ravi.novak@harborbay.com%'",
      ),
      (
        "next=%252Fhome%252Falice&to=jos%C3%A9%2540acme.com",
        "next=%252Fhome%252Fcora.stanton&to=vera.yilmaz%2540harborbay.com",
      ),
      (
        `{"log":"{\"m\":\"hi\\nalice@acme.com\"}"}`,
        `{"log":"{\"m\":\"hi\\ncora.stanton@harborbay.com\"}"}`,
      ),
      (`"\010.0.0.1" #012alice@acme.com`, `"\010.83.190.31" #012cora.stanton@harborbay.com`),
      (
        "al\u{1b}[1mice@acme.com 200\u{1b}[0m81.2.69.142",
        "cora.stanton\u{1b}[1m@harborbay.com 200\u{1b}[0m73.48.47.80",
      ),
      ("用户张三李四登录", "用户nora.blakelars.costa登录"),
    ],
    list: "user 张三\nuser 李四\n",
    respelled: [("jos%C3%A9", "josé"), ("al\u{1b}[1mice", "alice\u{1b}[1m")],
  )
}

test "strace's octal escapes let no original through" with scenarios {
  expect_hidden(
    [
      (`"from\01181.2.69.142\012"`, `"from\01173.48.47.80\012"`),
      (`"from\081.2.69.142\0"`, `"from\073.48.47.80\0"`),
      (`"user\0alice\0"`, `"user\0cora.stanton\0"`),
      (`open "/mnt/Bob\040Jones/x"`, `open "/mnt/Boris.Jansen/x"`),
      (`"open /home/\303\251mile\0"`, `"open /home/elena.ellison\0"`),
      (`"\0alice@acme.com\0pw"`, `"\0cora.stanton@harborbay.com\0pw"`),
      (`"C:\dump\101.2.3.4"`, `"C:\dump\108.220.109.75"`),
      (`"\\172.16.0.1\share"`, `"\\172.30.223.135\share"`),
    ],
    list: "user alice\nuser Bob Jones\n",
    added: ["Bob%20Jones", "101.2.3.4", "172.16.0.1"],
    respelled: [(`Bob\040Jones`, "Bob Jones"), (`\303\251mile`, "émile")],
  )
}

test "what identifies nobody stays as it is, under a new key" with scenarios {
  text = """
    listen 0.0.0.0:80 127.0.0.1 [::1]:443 mask 255.255.255.0
    mdns 224.0.0.251 ff02::fb
    05:57:12.345 00:1a:2b:3c:4d:5e std::vector Face::add lodash@4.17.21 @pytest.fixture ~/bin

    """
  with_tool(() => {
    result = run_command("hide -m new", input: text)
    expect result.exit_code == 0 and result.stdout == text
  })
}

test "what only looks like a backup's listing stays as it is" with scenarios {
  lines: List<Text> = [
    "Rendering home/index.html",
    "GET smart-home/devices/7 myhome/alice/x go_home/a/b",
    "GET /api/users/17/posts <a=b>",
  ]
  expect_hidden(unchanged(lines))
}

test "what only looks like a path, an escape or an address stays as it is" with scenarios {
  lines: List<Text> = [
    "PATH=/usr/bin:/bin eth0.100 web01.1.2 dump.2027-01-06.1.pcap",
    `write(1, "a\0b\011c\040d\012", 8)`,
    "oid 1.3.6.1.4.1 v1.2.3.4",
  ]
  expect_hidden(unchanged(lines))
}
