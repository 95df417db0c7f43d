import ./helpers { expect_places }

test "an entry matches where it stands alone, in any capitals" {
  expect_places(
    "keep Chrome/120.0.0.0, keep zoë@x.org, keep /home/feed",
    """
      CHROME/120.0.0.0 (chrome/120.0.0.0) 用Chrome/120.0.0.0了 ZOË@X.ORG GET /home/feed/7
      HeadlessChrome/«120.0.0.0» Chrome/«120.0.0.0»b «120.0.0.0» x.org/home/«feed»
      """,
  )
}

test "an email address is kept only as a whole" {
  expect_places(
    "keep al@x.com, keep bob@x, keep eve, keep y.org, keep @z.org",
    """
      al@x.com. <al@x.com> /home/al@x.com/a ***@z.org
      «al»@⟨x⟩.⟨com⟩.⟨shop⟩ «al»@⟨x⟩.com.au «a»+«al»@⟨x⟩.com <«to»=«al»@⟨x⟩.com> «a.al»@⟨x⟩.com
      «bob»@⟨x⟩.com «eve»@⟨y⟩.org ***@⟨y⟩.org «eve»@⟨z⟩.org
      """,
  )
}

test "an IP address after an @ is part of the email address" {
  expect_places(
    "keep 10.0.0.1, keep al, keep al@, keep bob@10.0.0.2, keep eve@[IPv6:fe80::1]",
    """
      10.0.0.1:80 «al»@«10.0.0.1» «al»@[«10.0.0.1»] «::ffff:10.0.0.1»
      bob@10.0.0.2 «al»@«10.0.0.2» eve@[IPv6:fe80::1]
      """,
  )
}

test "each of a home folder's usernames is kept as a whole" {
  expect_places(
    "keep feed, keep home/CORP, keep Users\\All Users, keep Bob",
    """
      /home/feed/x ~feed/ /home/feed. /home/«feed.xml» /home/«feed»+«al» /home/«my_feed»
      /home/CORP/«al» /home/«ACME»/feed C:\\Users\\All Users\\x C:\\Users\\«Bob Jones»\\x
      """,
  )
}

test "a listed name is kept along with its ending and the parts that it takes along" {
  expect_places(
    "domain acme.com, user al+news, keep acme.com, keep mx.acme, keep al, keep www.acme.com",
    """
      acme.com www.acme.com ⟨mx⟩.⟨acme⟩.com ⟨a⟩.⟨www⟩.⟨acme⟩.com «al»+«news»
      """,
  )
}

test "matches may overlap, but they don't add up" {
  expect_places(
    "user bob, user al eve, keep a b, keep b bob, keep b, keep x al, keep eve x, keep y bob y bob",
    """
      a b bob, x «al eve» x, y bob y bob y bob y «bob-x»@⟨x⟩.com
      """,
  )
  expect_places("keep from 10.0.0.1 to al@x.com, keep to", "from 10.0.0.1 to al@x.com «10.0.0.1»")
}

test "an entry doesn't change what's found" {
  expect_places(
    "user feed, user home, user bob jones, user jones, user ask bob, keep feed/x, keep ask bob",
    """
      «feed» /home/feed/x «home» ask bob «jones»
      """,
  )
  expect_places("user bob, user bob jones, keep ask bob", "ask bob, ask «bob jones»")
}

test "an entry matches through colors and escapes" {
  example = each(
    `al%40x.com al%2540x.com \u003cal\u0040x.com\u003e "\/home\/jos\u00e9" /home/jos%C3%A9`,
    `CORP\tom@x.com CORP\\tom@x.com %dave% a\x2db@x.com`,
    "\u{1b}[1ma\u{1b}[0ml@x.com\u{1b}[0m \u{1b}[1m10.0.0.1\u{1b}[0m \u{1b}[2K10.0.0.1",
  )
  expect_places(
    "keep al@x.com, keep home/josé, keep tom@x.com, keep 10.0.0.1, user dave, keep dave, "
      + `keep a\x2db@x.com`,
    example,
  )
}

test "a match that reads a backslash another way still has to cover all of what's found" {
  expect_places("keep al@x.com", `"\nal@x.com" C:\Windows\«nal»@⟨x⟩.com`)
}
