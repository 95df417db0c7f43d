# Reviews
Bugs 1 and 2 of each review have since been fixed, and `hide` warns of kept text that `restore`
would change. The owner chose to leave the rest. NOTES.md's limits have those that can show an
original or mistranslate a reply.

## 2027-01-06, at 863b292
I tried the built program on:
- About 100 lines at the edges of the rules, and 363 more in each of 34 spellings: JSON, URLs,
  Python's `repr`, `grep --color`, and one of those inside another.
- 1.2 million random lines with random lists. Nothing panicked, and `suggest` had nothing to add to
  its own list.
- About 1,200 lines of 100 KB that each repeat a pattern, none of which took over a second. A million
  IPv6 addresses took 5 s, and one line of 300,000 JSON records took 17 s and came back exactly.
- Bad lists, four runs at once, a mapping file that's linked or replaced during a run, a log that's
  cut short during one, and `hide` piped into itself. Those all did what they should, or said why
  they couldn't.

### Bugs, worst first
Each run is `standin hide --map m`, and ends with exit code 0 and no warning. Your stand-ins will
differ.

1. **With `--names` given twice, the first list is ignored.** names.txt has `user alice`, and keep.txt
   has `keep home/feed`.
   - Input: `alice opened /home/feed`, with `--names names.txt --names keep.txt`.
   - Right: alice is replaced (NOTES.md's rule 8), or else exit code 2, as for two logs.
   - Got: `alice opened /home/feed`. Every name in the first list reaches the vendor.
2. **An IPv4 address after a digit and a dot is shown, or gets a second stand-in.** Alone, or in
   `flows.web.81.2.69.142.bytes`, this address became 67.30.5.25.
   - Input: `flows.eth0.81.2.69.142.bytes`, `flows.web01.81.2.69.142.bytes` and
     `dump.2027-01-06.81.2.69.142.pcap`.
   - Right: 67.30.5.25 in each, with the rest untouched (rules 1, 2 and 4). NOTES.md excuses only an
     SNMP identifier.
   - Got: the first **unchanged**, then `flows.web1.22.52.18.142.bytes` and
     `dump.2027-01-5.87.146.46.142.pcap`. `restore` gives back `web1` and `2027-01-6`, without their
     zeros.
3. **Names get through where an escape's backslash is itself escaped,** as in a JSON body in nginx's
   log, JSON in a URL, or Python's `repr` in a JSON log. README.md says that these escapes are seen
   through, and each of them is by itself. The list has `user alice`, `user 张三` and
   `keep tom@vendor.com`.

   | Input | Right | Got |
   |-|-|-|
   | `{\x22to\x22:\x22hi\x5Cnalice \x5Cu5f20\x5Cu4e09\x22}` | both names replaced (rule 8) | unchanged |
   | `q=%22hi%5Cnalice%22` | alice replaced (rule 8) | unchanged |
   | `{"msg": "no file b'/home/\\xc3\\xa9mile/x'"}` | none of émile left (rule 1) | `/home/\\derek.stanton\\xa9mile/x` |
   | `{"msg": "bad body 'hi\\nalice@acme.com'"}` | her stand-in, nadia.acosta (rule 2) | `hi\\hazel.rowland@…` |
   | `{"msg": "bad body 'hi\\ntom@vendor.com'"}` | kept | `hi\\gideon.lambert@…` |

   The last two could also be read as a Windows domain and a user. If that's meant, NOTES.md's
   limits should have it.
4. **A line number of four digits is taken into the IPv6 address after it.**
   - Input: `999:2a00:1450:4009:81f:1:2:3:200e GET`, and the same with `1000:` and `1234:`, as
     `grep -n` prints them.
   - Right: one stand-in on all three lines, and the line numbers untouched (rules 1 and 2).
   - Got: `999:3669:2145:517a:16ec:d4ac:9958:cad7:35ab`, but then
     `1d95:c459:740c:d6f7:c21d:712d:972f:4189:200e` and `1f05:2ba7:6d21:dea3:a423:158e:caab:6622:200e`.
     One machine looks like three, and its last group shows.
5. **A curly apostrophe leaves part of a username.**
   - Input: `sean.o’brien@acme.com`, and `C:\Users\O’Brien` at the end of a line.
   - Right: all of each name is replaced (rule 1), as it is with `'`, and in `C:\Users\O’Brien\x`.
   - Got: `sean.o’elena.ellison@indigopoint.com` and `C:\Users\HELGA.GODDARD’Brien`.
6. **A color in the first number of a ::ffff: address makes it two addresses.**
   - Input: `::ffff:210.0.0.1`, through `grep --color=always -F 10.0.0.1`.
   - Right: `::ffff:210.55.100.238`, as with no color, since a color takes no room.
   - Got, colors aside: `::b574:667110.136.141.206`. With `keep 10.0.0.1`, it's `::b574:667110.0.0.1`,
     so most of an address is kept by an entry that doesn't cover it (rule 12).
7. **Kept text with a backslash is replaced if it's in quotes inside JSON.** The list has
   `keep systemd-fsck@dev-disk-by\x2duuid-12.service`.
   - Input: `{"log":"unit=\"systemd-fsck@dev-disk-by\\x2duuid-12.service\""}`.
   - Right: unchanged, as it is without the inner quotes, since an entry matches through escapes.
   - Got: `{"log":"unit=\"paula.zeller@gingersignal.russetworks\""}`.

### For the owner to decide
These follow from what README.md or NOTES.md says, or from text that reads two ways. I saw each of
them, and each could hurt a user.
- **`restore` turns kept text into somebody else's, and not rarely.** With 5,000 customers,
  `keep maya.gupta@vendor.com` came back with a customer's username under 5 keys of 20. With eight
  other Docker networks in the log, `keep 172.17.0.0/16` came back as one of those under 10 of 20.
  Should `hide` at least warn of a clash?
- **A `#` cuts a `keep` entry short, so it keeps other text.** `keep bob#1@vendor.com` shows a
  customer's `/home/bob`, and doesn't keep that address. Should a comment need a space before it?
- **A port right after a short IPv6 address is taken into it.** Node's `ECONNREFUSED ::1:5432` became
  `::1:fdb0`, and `2a00:1450::200e:443` got another stand-in than `2a00:1450::200e`.
- **These reach the vendor:** `ec2-81-2-69-142.compute.amazonaws.com`, the prompt `alice@web01:~$`,
  the `Smith` of `/Users/John Smith/x`, and the `alice` of `/home/staff/alice/x` and of
  `from=return-alice=acme.com@lists.org`. So does `alice.smith@ac`, where a log that's still being
  written ends in the middle of an address.
- **These get a second stand-in:** `CORP\tom@acme.com`, and `copy C:\Users\alice to backup\x`, which
  also loses `to backup`.
- **A mapping file is only refused if its first line starts a line of the log.** With a file's name
  in front, as `grep -H` prints it, its key goes through. After `tail -n +2`, its names do.
- **`suggest` still offers `domain 1000`** under `keep user@1000.service`, if an earlier `hide` put
  that name in the mapping file. That's the ticket's own example, for anyone who already has a file.

## 2027-01-07, at a88f902
The code is as the last review saw it, so its findings stand, and aren't repeated here. I tried the
built program on:
- About 100 lines as other tools write them, such as paths after a colon, octal escapes, SQL and
  Chinese prose. Also 52,000 pairs of originals, with 66 kinds of gap between them, through `hide`
  and back through `restore`.
- Replies that name subnets, and tar files, /proc files, a full disk and a log appended to itself.
- A million different users and addresses, through all three commands, and through two pipes that
  shared a mapping file. None took over 17 s, and all came back exactly. Of 17 lines of about 8 MB,
  none took over 4 s.
- Twenty runs killed at random, whose printed lines all came back, and 1,108 one-byte changes to a
  mapping file. Each was refused, unless it was in the last `saved` line, where it did no harm.

### Bugs, worst first
Each run is `standin hide --map m`, and ends with exit code 0 and no warning. Alone,
alice became helga.adler, and 81.2.69.142 became 89.51.12.252. Your stand-ins will differ.

1. **A home folder is misread after a letter and a colon, or after a folder of one letter.** That's
   how `PATH`, /etc/passwd, NFS, Java and `grep -H` write one. Alone, `/home/CORP/alice/bin`,
   `/home/acme.com/alice/x` and `/home/a/alice/x` all lose alice, as README.md says.
   - Right: helga.adler for alice in each, and the words after the path untouched (rules 1 and 5).

   | Input | Got |
   |-|-|
   | `PATH=/usr/bin:/home/CORP/alice/bin` | `PATH=/usr/bin:/home/NESTOR.KAPLAN/alice/bin` |
   | `jar:file:/home/acme.com/alice/app.jar` | `jar:file:/home/quentin.ibarra/alice/app.jar` |
   | `x:*:1001:1001:Staff:/home/CORP/alice:/bin/bash` | `…:/home/NESTOR.KAPLAN/alice:/bin/bash` |
   | `/u/home/a/alice/x` | `/u/home/bruno.ibarra/alice/x` |
   | `rsync nas:/home/alice backup/today` | `rsync nas:/home/uma.acosta/today` |

   The first four **show her name**. The last gives her a second stand-in, and loses `backup`.
2. **Originals get through beside C's octal escapes below `\200`,** such as `\0`, `\011` and `\040`,
   which strace and /proc/mounts write. README.md says that C's escapes are seen through, and `\t`
   and `\303` are. The list has `user alice` and `user Bob Jones` for the second and third.

   | Input | Right | Got |
   |-|-|-|
   | `"from\01181.2.69.142\012"` | 89.51.12.252, as after `\t` (rule 1) | unchanged |
   | `"user\0alice\0"` | alice replaced (rule 8) | unchanged |
   | `open "/mnt/Bob\040Jones/x"` | Bob Jones replaced (rule 8) | unchanged |
   | `"open /home/\303\251mile\0"` | none of émile left, as without the `\0` | `/home/\daria.valdez\251mile\0` |
   | `"\0alice@acme.com\0pw"` | `\0helga.adler@…` (rule 2) | `\laura.demir@…` |
3. **Some usernames with punctuation are left, whole or in part.**
   - Input: `C:\Users\!jsmith\Desktop`, `C:\Users\$jsmith\Desktop`, and SQL's doubled apostrophe in
     `WHERE email = 'sean.o''brien@acme.com'`.
   - Right: no part of a username is left (rule 1). NOTES.md's limits have none of these.
   - Got: the first two **unchanged**, and `'sean.o''andre.mehta@cedarlane.com'`.
4. **Chinese or Japanese prose is taken into a username that it touches.** Alone, `12345678@qq.com`
   became `naomi.archer@harborgate.com`. `发送邮件到alice@acme.com失败` comes out right.
   - Input: `发送邮件到12345678@qq.com失败`, `用户12345678@qq.com登录`, `目录/home/alice不存在` and
     `/home/aliceが見つかりません`.
   - Right: naomi.archer twice and helga.adler twice, with the prose untouched (rules 1, 2 and 5).
   - Got: `paula.eastman@harborgate.com失败`, `freya.costa@harborgate.com登录`,
     `目录/home/arjun.sorensen` and `/home/elise.acosta`. Each person looks like three, and the
     vendor never sees "not found". `来自81.2.69.142的用户12345678@qq.com` loses its IP address too.
5. **An address in `LIKE '%…%'` is misread if it starts with two hex digits,** unless both are letters
   and the second is in lower case. NOTES.md says that such a % isn't an escape.
   - Input: `LIKE '%DAVID@ACME.COM%'`, `LIKE '%b2b@acme.com%'` and `LIKE '%12345678@qq.com%'`.
   - Right: the % stays, and each gets its stand-in: SAMIR.CROWLEY, lars.yates and naomi.archer.
   - Got: `'LIONEL.DUARTE@…`, `'fiona.lowell@…` and `'%12yusuf.reyes@…`. `restore` then writes a byte
     that isn't UTF-8 for the `%DA` and the `%b2`, so it doesn't give those addresses back.
6. **An IP address right after an email address is taken into its domain,** as in a file's name.
   - Input: `alice@acme.com_2001:db8:1:2:3:4:5:6` and `mail/alice@acme.com.81.2.69.142.log`.
   - Right: each address gets its own stand-in, as in `alice@acme.com_81.2.69.142` (rules 1 and 4).
   - Got: `…@cedarlane.gingerpoint:db8:1:2:3:4:5:6`, which shows seven of the eight groups, and
     `…@cedarlane.pebblemetrics.aldersystems.cobaltsignal.cobaltgoods.opaltrade.larchfoods`.
7. **A short line number before an address that starts with `::` is replaced as an address.** The
   last review's bug 4 needed four digits. This is any Node access log through `grep -n`.
   - Input: `12:::ffff:81.2.69.142 - - GET`.
   - Right: `12:::ffff:89.51.12.252 - - GET` (rule 1).
   - Got: `1a:178b:6227:58ac:d331:e6f6:1e28:8014:ffff:89.51.12.252 - - GET`, which `restore` turns
     into `12:0:0:0:0:0:0:0:ffff:81.2.69.142 - - GET`.

### For the owner to decide
These follow from what README.md or NOTES.md says, or neither promises otherwise. I saw each of them.
- **`restore` rewrites the vendor's own subnet,** if any stand-in falls inside it. No `keep` entry is
  involved. `Allow our range 52.84.0.0/15` came back as another range, such as `62.58.0.0/15`, under
  11 keys of 20 with 20,000 random addresses in the log, and under 19 of 20 with 100,000. A user
  would open a firewall to the wrong network. Should `restore` say which subnets it translated?
- **Other spellings of a subnet stay untranslated,** with no warning: `89.51.12.0/255.255.255.0`,
  `89.51.12.0 255.255.255.0` and `89.51.12.*`. A user would block a stranger.
- **A compressed log gets through whole if it doesn't start a line.** With app.log and a small
  app.log.1.gz in one tar file, `hide` gave exit code 0 and a tar file whose .gz still had every
  original. So did `cat app.log app.log.1.gz`, where app.log had no last newline.
- **These reach the vendor:** a regular expression's `alice\.smith@acme\.com` and `81\.2\.69\.142`,
  `C:/Users\tom\notes.txt`, `GET /~alice HTTP/1.1`, `81.2.69.x`, the `alice` of `/home/CORP^alice/x`
  and of `https://alice:secret@db.acme.com/x`, and much of an address in an `ip6.arpa` name.
- **A reverse lookup looks like another machine.** `142.69.2.81.in-addr.arpa` became
  `132.82.230.140.in-addr.arpa`, which has nothing to do with 89.51.12.252.
- **Turkish and German capitals get unrelated stand-ins.** `ışık@acme.com` and `Işık@acme.com` became
  adrian.adler and Marta.Rahman, and `weiß` and `WEISS` differ too. A list treats each pair as one
  name, and NOTES.md says that stand-ins for such a pair differ only in their capitals.
