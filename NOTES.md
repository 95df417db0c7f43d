# Notes

## Rules that must always hold
1. Every email address, IP address, home folder's username and listed name that stands alone is
   replaced in full by its stand-in, and the rest of the log is untouched. That holds for each name
   that `suggest` knew, if its list is used unedited. The only exceptions are kept text and the
   limits that are given below and in README.md.
2. One original always gets the same stand-in, in every run that uses the same mapping file, and two
   originals never share one. Colleagues still share a domain.
3. A username gets the same stand-in alone, in a path, in a bounce address or in an Azure account as
   in a plain email address, unless a mailing list has run it together with other words, as in
   dev-return-7-alice.
4. Two network addresses that aren't kept share exactly as many leading bits afterward as before.
5. Whatever has been printed can be translated back, even after a crash.
6. Only its owner can read the mapping file, and `suggest` never makes or changes one.
7. A `keep` entry doesn't change what's found, and nothing is kept unless one match of one entry
   covers all of it. What's kept is printed exactly as written, and gets no stand-in there.
   `suggest` learns no name from it, doesn't count it, and never prints a `keep` line.
8. If `restore` would change a `keep` entry's text when `hide` reaches the end of its log, `hide`
   has warned of that entry, without showing an original.

## Other rules
### IP addresses
- A stand-in shows what kind of address it is. So an address keeps its leading bits for as long as
  they match a special network's, and one more: 11.x.x.x stays in 11.0.0.0/8, beside 10.0.0.0/8.
- 0.0.0.0/8, 127.0.0.0/8, 224.0.0.0/24, 240.0.0.0/4 (which has the usual netmasks), ::/112 and
  ff02::/112 stand in for themselves. Private, link-local and multicast addresses stay in their
  ranges, where one may be its own stand-in by chance (1 in 65,536 for 192.168.0.0/16).
- An IPv4 address and its ::ffff: form are the same machine. One inside a 6to4 or NAT64 address
  isn't, and a stand-in may look like a 6to4 address by chance.
- The address of a subnet in a log is replaced like any other, so 10.1.2.0/24 may become
  10.77.13.91/24.
- v1.2.3.4, object identifiers such as 1.3.6.1.4.1, fingerprints, and IPv6 lookalikes with no
  decimal digit, such as Face::add, aren't addresses.
- Digits that end a word, or a date such as 2027-01-06, don't begin an address if a whole one
  follows their dot. They end a word if a letter comes right before them, and Chinese and Japanese
  have none. A date's month is from 01 to 12, and its day from 01 to 31. `restore` reads five
  numbers that way too, but takes the first four if only those are a stand-in.

### Email addresses and usernames
- Names that differ only in their capitals get stand-ins that differ only in theirs, or by a number
  once those run out.
- Each part of alice+news, and each part of a domain, is replaced by itself. So mail.acme.com stays
  under acme.com. Any of ! # $ % & * parts an email's username as + does.
- Where an email address fills a pair of angle brackets, = parts its username as + does. The
  brackets may be escaped, or written as &lt; and &gt;. So <to=alice@acme.com> loses its `to`.
  Elsewhere = is in a username only after a +.
- An email's domain needs a dot, unless it's localhost or an IP address. A domain with no username,
  as in ***@acme.com, is replaced too.

### Home folders
- A home folder is the name after /home/, /home2/, /home/.ecryptfs/, /Users/, \Users\, \Home\,
  \Documents and Settings\ or \DOCUME~1\, or in ~alice/. On Windows it may have up to four words,
  but no address.
- home/ and Users/ need no first slash, if they don't follow a letter, a digit, - or _, and a slash
  follows the name. So home/index.html stays, and a route such as home/feed/7 changes.
- Except on Windows, the next name is a username too if the first is in capitals (/home/CORP/alice),
  has a dot and an ending that an email keeps (/home/acme.com/alice), or is the single letter that
  the next begins with, capitals aside (/home/a/alice). So /home/bob.li/notes loses `notes`. The
  last two don't apply after ~ or an email address.
- In those two layouts, in a path with no first slash, and in the second name of a path that may be
  on either system, an IP address in a name's place is still an address. The rest of that name is
  left, as in home/10.0.0.1-alice/.
- A path is on Windows if it has a backslash before Users or the like, or a drive, as in C:/Users
  and /c/Users. C:/home, /u/home and a path after a word and a colon, as in mac:/Users, may be on
  either system. There a name may have several words, and a second name counts too. But it needs a
  capital to have several if it's the second name, or follows a word and :/home/.

### Colors and escapes
- A color code takes no room, as on a terminal, unless an address needs it as a gap. One inside an
  original is printed after its stand-in.
- A % and two hex digits aren't an escape if they begin an address, or a name at the start of a
  value, as in LIKE '%david@acme.com%'. But %208.8.8.8 is a space and 8.8.8.8, unless it follows a '.
- From one double quote to the next, backslashes count as escapes only if all of them can be. After
  an escaped quote, as in JSON inside JSON, doubled ones may too. The one in /home/CORP\tom doesn't,
  and nor does the one in /home/acme.com\tom/ or home/CORP\tom/, if a slash follows the name.
- An octal escape that begins with \0 counts wherever \t does, and has up to three digits. It's only
  \0 if the others begin an IPv4 address that would be lost, as in \010.0.0.1. The escape stays as
  written, even if a stand-in's first digit then seems to belong to it. `restore` allows for that.
- After AzureAD or MicrosoftAccount, in any capitals, an email's username begins right after the
  backslash, or the doubled one in JSON. So AzureAD, an escaped tab and tom@acme.com are read as
  the user ttom. The escape of a backslash or a <, such as \x5C, is still an escape there.

### Listed names
- A line of a list is refused if it has a control character inside its name, or a domain that isn't
  made of letters, digits, - and _, with a letter or a digit in each of its parts.
- Korean letters count as letters. An accent goes with the character before it, and may be written
  either way. WEISS is weiß in capitals, and İPEK and IŞIK are ipek and ışık.
- A listed username is parted as an email's is, at + = ! # $ % & and *. If it has a space, it's
  parted only at + and =.
- No listed name is looked for in any part of an email address or a home folder, which includes the
  home of /home/bob.
- Where entries cover the same text once a domain has taken parts along, the longer entry counts. A
  domain takes along no part that something else has replaced, and stops where Chinese or Japanese
  gives way to another letter. A - or _ at the edge of a part stays.
- A backslash isn't read as itself in a terminal's code, or in the escape of a letter from À to ÿ
  where an email's would be believed. So "zo\u00eb" is only zoë. The parts that a domain takes along
  are read as an email's would be. One backslash is never both the gap after an original and the
  start of the next, as in bob\x31.2.3.4, which shows bob.
- A % also counts as itself after a ', or if its escape spells no text, as in %dave%.
- `suggest` doesn't learn the parts of a listed domain.

### Kept text
- Every match of a `keep` entry counts, even if it overlaps another.
- All of an email address includes its tags, any quotes around its username, and its ending. A
  domain with no username, as in ***@acme.com, includes its @.
- A home folder's username includes its tags, but not the /home/ before it, or a dot after it. So
  `keep feed` keeps /home/feed. Each name of /home/CORP/alice is kept or replaced by itself.
- An IPv4 address in its ::ffff: form is only covered along with the ::ffff:.
- What's kept isn't added to the mapping file.
- Each `keep` line gets its own warning, even if it repeats another. Stand-ins from other runs
  count, up to the moment that the log ends. If the mapping file can't be read again then, `hide`
  says so, checks against the stand-ins that it knows, and keeps its exit code.

### Replies
- `restore` translates only the stand-ins that were given out, and subnets that hold one. It does so
  wherever they stand, and in any capitals. A username has to start a word, unless it's an email's
  and its word could be the end of an address or a domain, as in ::1ida.holt@harborbay.com.
- `restore` parts stand-ins that have run together, as those of 张三李四 do, if the second one's
  original doesn't begin with an ASCII letter or digit.
- `restore` writes an address in its standard form, and a name without escapes. Both commands write
  an IPv6 address whose first group is 0 with :: first.

### Files that are refused
- `hide` stops with exit code 2 at any line that starts as UTF-16, a common compressed format or a
  mapping file does, or that has six ASCII characters in a row in UTF-16. Lines before it may have
  been printed.
- A mapping file that's damaged, empty or of another kind is refused and left as it is. An end that
  a crash tore is dropped.
- A mapping file whose `saved` lines have no checksums is accepted. A missing line is noticed in it
  from the next `hide` on, after which the release that made it can't read it.

## Limits
These are the limits that README.md doesn't give. Each shows part or all of an original, gives one a
second stand-in, or mistranslates a reply. Most read two ways, so that hiding them would also
replace harmless text.

### IP addresses
- Other spellings of an address are shown: a regular expression's 81\.2\.69\.142, ec2-81-2-69-142,
  81.2.69.x, and much of a name in ip6.arpa. 142.69.2.81.in-addr.arpa looks like another machine
  than 81.2.69.142, and `restore` doesn't translate the name of a stand-in's reverse lookup.
- The wrong four numbers can be taken for an address, which shows the fifth and gives a second
  stand-in. That happens in ip81.2.69.142.25, where a port follows an address that ends a word, and
  after any other number and a dot, as in web-01.81.2.69.142. That includes a number that only a
  color parts from its word. All of eth-0.81.2.69.142 is shown, and so is most of the second address
  of ip10.0.0.1.10.0.0.2.
- An address at the end of an SNMP identifier is shown. So is an IPv6 one that's run together with a
  word or is taken for a username, as right after /home/ or /home/CORP/.
- An IPv6 address of eight groups gets a second stand-in, and shows its last group, after a line
  number of four digits, as in 1000:2a00:1450:4009:81f:1:2:3:200e. A short one gets a second
  stand-in if a port follows it, as in 2a00:1450::200e:443.
- The line number of 12:::ffff:81.2.69.142 is taken for an address, and comes back as
  12:0:0:0:0:0:0:0.
- A color after the 2 of ::ffff:210.0.0.1 makes it two addresses, and `keep 10.0.0.1` then keeps
  most of it.

### Email addresses
- What's not quite an email address is shown: the prompt alice@web01:~$, the alice of
  https://alice:secret@db.acme.com/x, a regular expression's alice\.smith@acme\.com, and
  alice.smith@ac at the end of a log that's still being written.
- The sean.o of sean.o’brien@acme.com and of SQL's sean.o''brien@acme.com is shown.
- What comes before / ? | ^ or ~ in an email's username is shown, as the SRS0=a of
  <SRS0=a/Bc=TT=acme.com=al@relay.net> is. So is the 张三 of 张三abc@acme.com, with whatever comes
  before it.
- Chinese or Japanese prose is taken into the username of 用户12345678@qq.com and of
  /home/alice不存在, which gets a second stand-in.
- What's joined to an email address is taken into its domain, and gets a second stand-in: the bob of
  alice@acme.com-bob@acme.com, and the address in alice@acme.com.81.2.69.142.log. All but the first
  group of the address in alice@acme.com_2001:db8:1:2:3:4:5:6 is shown.
- ışık and Işık, or weiß and WEISS, get stand-ins that differ in more than their capitals.

### Home folders
- Other layouts are shown: /users/alice, /home/staff/alice, /home/acme.shop/alice, /home/b/alice,
  and a third name, as in /home/a/al/alice. So are the alice of /home/CORP^alice/x and of
  GET /~alice, and the tom of C:/Users\tom\notes.txt.
- With no first slash, home2/alice/, Users\alice\ and Users/John Smith/ are shown. So is the tom of
  /home/acme.com\tom with no slash after it, whose \t is taken for a tab.
- A user who's called home or Users is shown, and C:\Users\home\AppData loses AppData instead.
- Some names with punctuation are shown: all of C:\Users\!jsmith\ and C:\Users\$jsmith\, and the
  Brien of C:\Users\O’Brien with no separator after it.
- The later words of a name are shown in /Users/John Smith/x, and in "C:\Users\john smith", which
  has no capitals and no separator after them. So is a profile's fifth word.
- The smith of nas:/home/john smith/x is shown, since that has the form of nas:/home/alice
  backup/today. So is the jones of nas:/home/CORP/bob jones/x, even if Bob Jones is listed.
- In C:\Users\Alice Error and C:\Users\alice HTTP/1.1, the next word is taken for part of the name,
  which gets a second stand-in. So it is where a path may be on Windows, as in /u/home/alice
  backup/x, mac:/Users/alice backup/x and nas:/home/Alice backup/x.

### Escapes
- The addresses in "\v81.2.69.142" and "\x81.2.69.142" are shown.
- The start of a name or an IPv6 address can read as an octal escape. That shows the 012 of
  CORP\012345@acme.com and gives the rest a second stand-in. It shows all of the names in
  C:/Users\012345 and /home/CORP\007/, and the 2 of \02a00:1450::200e.
- In CORP\tom@acme.com and C:\01\tom@acme.com, the \t is taken for a tab, so tom gets a second
  stand-in.
- The letter of \b or \f before an email address is taken into its username, which gets a second
  stand-in. So is the n of {"m": "'hi\\nalice@acme.com'"}, and the 1 of "\1alice@acme.com".
- What touches an escape whose backslash is itself escaped is shown: a listed name in hi\x5Cnalice,
  hi%5Cnalice or \x5Cu5f20, and most of émile in {"m": "b'/home/\\xc3\\xa9mile/x'"}.
- In LIKE '%DAVID@ACME.COM%' and LIKE '%b2b@acme.com%', the % and two characters are taken for an
  escape. Those names get a second stand-in, and come back with a byte that isn't UTF-8. In the same
  way, the 12 of LIKE '%12345678@qq.com%' is shown.

### Lists, mapping files and replies
- An entry whose text has a backslash can fail to match in quotes inside JSON. So `user NET\nancy`
  leaves {"log":"u=\"NET\\nancy\""} as it is. A `keep` entry such as
  `keep systemd-fsck@dev-disk-by\x2duuid-12.service` fails there too, so its text is replaced.
- A # cuts a `keep` entry short, so `keep bob#1@vendor.com` keeps /home/bob.
- `hide` warns of a `keep` entry's own text only. So `keep 10.1.0.0` gets no warning, though
  `restore` may change 10.1.0.0/16.
- A mapping file in a log is shown if it lacks its first line, or has something in front of it, as
  `grep -H` puts there.
- Where five numbers in a row hold two stand-ins, or digits after \0 do, `restore` may take the
  wrong one.
- `restore` can find a stand-in inside an address that stands for itself and has a port after a dot,
  as in 127.73.48.47.80.
