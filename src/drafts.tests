fn draft(log: Str, list: Str = "") -> Text {
  var draft = Draft.new(list_format.read(list))
  draft.learn_log(log)
  draft.count(log)
  draft.text()
}

test "the commonest entry comes first, and ties go in byte order" {
  expect draft("Zoë ÉMILE bob BOB Bob acme\nbob@acme.com émile@acme.com ZOË@acme.com eve@x.org")
    == "user bob # 3\ndomain acme # 1\nuser zoë # 1\nuser émile # 1\n"
  expect draft("bob@acme.com").is_empty()
}

test "a part of a domain is tried with any ending that an email keeps" {
  expect draft("a@acme.com acme.CO.UK acme.co acme.local.x acme.de.uk acme.shop acme.com2 acme.")
    == """
      domain acme # 3
      domain acme.co # 1
      domain acme.co.uk # 1
      domain acme.de # 1
      domain acme.local # 1

      """
}

test "only the entry that wins a place is counted" {
  expect draft("tom@mx.tom.com tom mx.tom.com mx.tom.com.tom.org /home/tom.com/")
    == "domain tom.com # 1\ndomain tom.org # 1\nuser tom # 1\n"
}

test "listed entries take part, but aren't printed" {
  log = "bob@acme.com: Bob Jones, bob, mx.acme.com, db.acme.com, acme.org"
  expect draft(log, "user BOB JONES\ndomain mx.acme.com")
    == "domain acme.com # 1\ndomain acme.org # 1\nuser bob # 1\n"
  expect draft(log, "user BOB\ndomain acme\ndomain ACME.com") == "domain acme.org # 1\n"
}

test "no name is learned from what's kept, but one is from what's partly covered" {
  log = "user@1000.service /home/feed bob@acme.com\nuser 1000 service feed bob acme"
  expect draft(log, "keep user@1000.service\nkeep home/feed\nkeep bob@acme")
    == "domain acme # 1\nuser bob # 1\n"
}

test "a name isn't counted where it's kept" {
  log = "bob@acme.com: ask bob, tell bob, www.acme.com, eu.www.acme.com"
  expect draft(log, "keep ask bob\nkeep www.acme.com") == "domain acme.com # 1\nuser bob # 1\n"
  expect draft(log, "keep bob\nkeep www.acme.com\nkeep eu.www.acme.com").is_empty()
}

test "nothing is counted inside a kept email address or home folder" {
  expect draft("al@x.org /home/home /home/feed al@y.org", "keep al@y.org\nkeep feed").is_empty()
}

expect draft(`C:\Users\Dev #2\x is dev #2's`) == "user dev %232 # 1\n"
