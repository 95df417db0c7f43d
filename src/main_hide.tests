// What `hide` finds without a list, and how `restore` translates it.
import server/scenarios { CommandResult, read_file, run_command }
import ./main_helpers { expect_hidden, failure, hidden_log, log, unchanged, with_tool }

test "a reply is translated back" with scenarios {
  with_tool(() => {
    _ = run_command("hide -m map log")
    expect run_command("restore -m map", input: hidden_log) == CommandResult { stdout: log }
    expect run_command("restore -m x log") == failure(1, `"x": no such file or folder`)
    expect read_file("x") is none
  })
}

test "an address after a host's number or a date isn't shown" with scenarios {
  templates: List<Text> = [
    "flows.eth0.IP.bytes", "flows.web01.IP.bytes", "node3.IP.nip.io", "dump.2027-01-06.IP.pcap",
    "dump.2027-01-16.IP.pcap", "ipIP", "from IP.25", "host-IP.25",
  ]
  expect_hidden(
    templates.map(line => (line.replace("IP", "81.2.69.142"), line.replace("IP", "73.48.47.80")))
  )
}

test "a bounce address doesn't show its owner" with scenarios {
  expect_hidden([
    (
      "from=<dev-return-7-alice=acme.com@lists.org>, size=512",
      "from=<diego.foster=selma.vaughn@mapletech.org>, size=512",
    ),
    (
      "from=<SRS0=HHH=TT=acme.com=alice@relay.net>",
      "from=<SILAS.GREER=HAZEL.ROWLAND=TESSA.LAMBERT=selma.vaughn=cora.stanton@ravenport.net>",
    ),
    (
      `{"from":"\u003cdev-return-7-alice=acme.com@lists.org\u003e"}`,
      `{"from":"\u003cdiego.foster=selma.vaughn@mapletech.org\u003e"}`,
    ),
    (
      "to=alice@acme.com to=<alice@acme.com> <to=alice@acme.com failed> <a=b>",
      "to=cora.stanton@harborbay.com to=<cora.stanton@harborbay.com> "
        + "<to=cora.stanton@harborbay.com failed> <a=b>",
    ),
  ])
}

test "an Azure account isn't taken for somebody else" with scenarios {
  expect_hidden([
    (`logon AzureAD\tom@acme.com ok`, `logon AzureAD\enzo.kendall@harborbay.com ok`),
    (
      `user="MicrosoftAccount\nancy@acme.com"`,
      `user="MicrosoftAccount\ingrid.maddox@harborbay.com"`,
    ),
    (`azuread\rob@acme.com`, `azuread\oscar.petrov@harborbay.com`),
    (`{"user":"AzureAD\\tom@acme.com"}`, `{"user":"AzureAD\\enzo.kendall@harborbay.com"}`),
    (`INFO\ttom@acme.com`, `INFO\tenzo.kendall@harborbay.com`),
  ])
}

test "a home folder one level down doesn't show its user" with scenarios {
  expect_hidden([
    ("/home/acme.com/alice/.bashrc", "/home/selma.vaughn/cora.stanton/.bashrc"),
    (
      "PWD=/home/corp.local/tom ; HOME=/home/acme.de/nancy/src",
      "PWD=/home/vera.adler/enzo.kendall ; HOME=/home/kenji.palmer/ingrid.maddox/src",
    ),
    ("/home/a/alice/notes.txt", "/home/maya.gallo/cora.stanton/notes.txt"),
    (
      "/home/j/notes.txt /home/bob.jones/notes.txt",
      "/home/theo.rossi/notes.txt /home/derek.romano/notes.txt",
    ),
  ])
}

test "a home folder after a colon or a one-letter folder doesn't show its user" with scenarios {
  expect_hidden([
    ("PATH=/usr/bin:/home/CORP/alice/bin", "PATH=/usr/bin:/home/MAYA.ORTEGA/cora.stanton/bin"),
    ("jar:file:/home/acme.com/alice/app.jar", "jar:file:/home/selma.vaughn/cora.stanton/app.jar"),
    (
      "x:*:1001:1001:Staff:/home/CORP/alice:/bin/bash",
      "x:*:1001:1001:Staff:/home/MAYA.ORTEGA/cora.stanton:/bin/bash",
    ),
    ("/u/home/a/alice/x", "/u/home/maya.gallo/cora.stanton/x"),
    ("rsync nas:/home/alice backup/today", "rsync nas:/home/cora.stanton backup/today"),
    ("C:/Users/John Smith/x", "C:/Users/Daria.Oliveira/x"),
    ("/c/Users/John Smith/x", "/c/Users/Daria.Oliveira/x"),
  ])
}

test "a backup's listing doesn't show its users" with scenarios {
  expect_hidden([
    ("home/alice/", "home/cora.stanton/"),
    (
      "tar: home/alice/notes.txt: file changed as we read it",
      "tar: home/cora.stanton/notes.txt: file changed as we read it",
    ),
    (
      `rsync: open "Users/tom/Desktop/a.txt" failed`,
      `rsync: open "Users/enzo.kendall/Desktop/a.txt" failed`,
    ),
    ("home/acme.com/nancy/.profile", "home/selma.vaughn/ingrid.maddox/.profile"),
  ])
}

test "strace's octal escapes let no original through" with scenarios {
  expect_hidden(
    [
      (`"from\01181.2.69.142\012"`, `"from\01173.48.47.80\012"`),
      (`"from\081.2.69.142\0"`, `"from\073.48.47.80\0"`),
      (`"user\0alice\0"`, `"user\0cora.stanton\0"`),
      (`open "/mnt/Bob\040Jones/x"`, `open "/mnt/Boris.Jansen/x"`),
      (`"open /home/\303\251mile\0"`, `"open /home/elena.ellison\0"`),
      (`"\0alice@acme.com\0pw"`, `"\0cora.stanton@harborbay.com\0pw"`),
      (`"C:\dump\101.2.3.4"`, `"C:\dump\108.220.109.75"`),
      (`"\\172.16.0.1\share"`, `"\\172.30.223.135\share"`),
    ],
    list: "user alice\nuser Bob Jones\n",
    added: ["Bob%20Jones", "101.2.3.4", "172.16.0.1"],
    unescaped: [(`Bob\040Jones`, "Bob Jones"), (`\303\251mile`, "émile")],
  )
}

test "what only looks like a backup's listing stays as it is" with scenarios {
  lines: List<Text> = [
    "Rendering home/index.html",
    "GET smart-home/devices/7 myhome/alice/x go_home/a/b",
    "GET /api/users/17/posts <a=b>",
  ]
  expect_hidden(unchanged(lines))
}

test "what only looks like a path, an escape or an address stays as it is" with scenarios {
  lines: List<Text> = [
    "PATH=/usr/bin:/bin eth0.100 web01.1.2 dump.2027-01-06.1.pcap",
    `write(1, "a\0b\011c\040d\012", 8)`,
    "oid 1.3.6.1.4.1 v1.2.3.4",
  ]
  expect_hidden(unchanged(lines))
}
