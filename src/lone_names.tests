import ./helpers { expect_places }

test "a name stands alone where no letter or digit touches it" {
  expect_places(
    "user alice, user zo, user 张三, user _svc, domain web01",
    """
      «alice» «ALICE»-laptop backup_«Alice».tar «alice»@laptop ⟨WEB01⟩:22 («zo»)
      malice alice2 2alice alices zoë zoe\u{308} éalice web011 alice님
      用户«alice»登录 用户«张三»«张三»登录 张三abc «_svc» a_svc «alice»_svc
      """,
  )
}

test "what's found without a list comes first, with the parts of it that aren't replaced" {
  expect_places(
    "user bob, user Bob Jones, user info, user home, user users, domain 1, domain co",
    """
      «bob»@⟨acme⟩.info «info» «eve»@⟨acme⟩.co.uk «Bob» «Jones»@⟨acme⟩.com «127.0.0.1» ⟨1⟩
      /home/«Bob» Jones/x /home/users/«eve» home/«eve»/ acme.«home»/«eve»/ /«home»/ C:\\Users\\«eve»
      """,
  )
}

test "of entries that overlap, the first wins, then the longest, and then its class" {
  expect_places(
    "user bob, user Bob Jones, user Jones Smith Jr, user smith",
    """
      «Bob Jones» «Smith» Jr, «Bob» Jonesy, «Jones Smith Jr»
      """,
  )
  expect_places(
    "user acme.com, domain acme.com, domain acme, domain tom, user tom",
    """
      ⟨acme⟩.com ⟨acme⟩.org «tom»
      """,
  )
}

test "a name is parted as it would be in an email address" {
  expect_places(
    "user al+news, user web01$, user a&b, user A & B, user Bob Jr., user ***",
    """
      «al»+«news» «WEB01»$ «a»&«b» «A & B» «Bob Jr». «***» al
      """,
  )
  expect_places(
    "domain acme.com, domain acme.co.uk, domain db.acme.shop, domain co.uk",
    """
      ⟨acme⟩.com.conf ⟨ACME⟩.CO.UK ⟨db⟩.⟨acme⟩.⟨shop⟩ ⟨co⟩.uk notacme.com acme.community
      """,
  )
}

test "colors and escapes are seen through" {
  expect_places(
    "user alice, user Bob Jones, user josé, user zo, user 20",
    """
      for%20«alice»&by=«Bob%20Jones»%20 «jos%C3%A9» zo%C3%AB #012«alice»
      "failed\\n«alice» «JOS\\u00c9» zo\\u00eb CORP\\\\«alice»"
      \u{1b}[1m«alice\u{1b}[0m» «al\u{1b}[20mice» m\u{1b}[1malice
      """,
  )
}

test "a domain takes along the parts that dots join in front of it" {
  expect_places(
    "domain acme.com, domain co.uk, domain web01",
    """
      ⟨db-1⟩.⟨eu_west⟩.⟨acme⟩.com _⟨sip⟩._⟨tcp⟩.⟨acme⟩.com ⟨globex⟩.co.uk ⟨acme⟩.⟨com⟩.⟨acme⟩.com
      www.my-⟨acme⟩.com a...⟨acme⟩.com a.-.⟨acme⟩.com *.⟨acme⟩.com a/⟨b⟩.⟨acme⟩.com a.⟨web01⟩.b
      连接到⟨mx⟩.⟨acme⟩.com失败 ⟨例子⟩.⟨abc中文⟩.⟨acme⟩.com %2F⟨mx⟩%2E⟨acme⟩.com
      """,
  )
}

test "a domain takes along no part that has gone to something else" {
  expect_places(
    "domain acme.com, user Bob Jones, user tom",
    """
      «Bob Jones».⟨mx⟩.⟨acme⟩.com «Bob Jones».⟨tom⟩.⟨acme⟩.com ⟨tom⟩.⟨acme⟩.com
      ip-«10.0.0.1».⟨mx⟩.⟨acme⟩.com «127.0.0.1»x.⟨acme⟩.com «bob»@⟨x⟩.com登.⟨acme⟩.com
      """,
  )
}

test "a backslash counts both ways" {
  list = `user tom, user rené, user u123456, user NET\nancy, domain acme`
  example = each(
    `CORP\«tom» INFO\t«tom» CORP\\«tom» INFO\\t«tom» INFO\\\t«tom» \atomic \ntomb`,
    `⟨ACME⟩\«u123456» ⟨acme⟩\x64 CORP\«ren\u00e9» «NET\nancy» \u7528«tom» \xe7\x94\xa8«tom»`,
  )

  // In a Windows path, no backslash is usually an escape.
  expect_places(list, each("", `C:\Windows `) + example)
}

test "an accented letter's escape is only that, unless it's among a path's backslashes" {
  expect_places("user zo", `zo\u00eb zo\xc3\xab zo\303\253 \u00e9zo \"zo\\u00eb\"`)
  expect_places("user zo", `C:\Windows\«zo»\u00eb`)
}

test "no name is found inside a terminal's code" {
  line = `\e[2K«tom» \033[0;1m«tom» \\u001b[0;1m⟨mx⟩.⟨acme⟩.com a\e[1mtom`
  expect_places(
    "user tom, user e, user 0, user 033, domain acme.com",
    each("", `C:\Windows `) + line,
  )
}

test "the parts that a domain takes along are read in the likeliest way" {
  expect_places("domain acme.com, user tom", `"\n⟨mx⟩.⟨acme⟩.com" "\\⟨test⟩.⟨acme⟩.com\share"`)
  expect_places("domain acme.com, user tom", `CORP\«tom».⟨acme⟩.com ⟨mx⟩.⟨acme⟩.com\x64`)
}

test "a backslash isn't both the gap after one original and the start of the next" {
  expect_places("user bob, user n, user al", `bob«\x31.2.3.4» \n«\x61l» \«n»\x61`)
  expect_places("user 1", `«2001:db8::»\x31 «\x31» C:\Windows`)
}

test "a percent sign may be a wildcard" {
  expect_places(
    "user dave, user acme, user ed, user 2024001, user bc",
    "%«dave»%«ed»% '%«ACME»%' '%«2024001»%' page%2024001 %E5%BC%A0 %ED%95%9C",
  )
}
