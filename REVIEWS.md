# Reviews

## 2027-01-06, at 863b292
I tried the built program on:
- About 100 lines at the edges of the rules, and 363 more in each of 34 spellings: JSON, URLs,
  Python's `repr`, `grep --color`, and one of those inside another.
- 1.2 million random lines with random lists. Nothing panicked, and `suggest` had nothing to add to
  its own list.
- About 1,200 lines of 100 KB that each repeat a pattern, none of which took over a second. A million
  IPv6 addresses took 5 s, and one line of 300,000 JSON records took 17 s and came back exactly.
- Bad lists, four runs at once, a mapping file that's linked or replaced during a run, a log that's
  cut short during one, and `hide` piped into itself. Those all did what they should, or said why
  they couldn't.

### Bugs, worst first
Each run is `standin hide --map m`, and ends with exit code 0 and no warning. Your stand-ins will
differ.

1. **With `--names` given twice, the first list is ignored.** names.txt has `user alice`, and keep.txt
   has `keep home/feed`.
   - Input: `alice opened /home/feed`, with `--names names.txt --names keep.txt`.
   - Right: alice is replaced (NOTES.md's rule 8), or else exit code 2, as for two logs.
   - Got: `alice opened /home/feed`. Every name in the first list reaches the vendor.
2. **An IPv4 address after a digit and a dot is shown, or gets a second stand-in.** Alone, or in
   `flows.web.81.2.69.142.bytes`, this address became 67.30.5.25.
   - Input: `flows.eth0.81.2.69.142.bytes`, `flows.web01.81.2.69.142.bytes` and
     `dump.2027-01-06.81.2.69.142.pcap`.
   - Right: 67.30.5.25 in each, with the rest untouched (rules 1, 2 and 4). NOTES.md excuses only an
     SNMP identifier.
   - Got: the first **unchanged**, then `flows.web1.22.52.18.142.bytes` and
     `dump.2027-01-5.87.146.46.142.pcap`. `restore` gives back `web1` and `2027-01-6`, without their
     zeros.
3. **Names get through where an escape's backslash is itself escaped,** as in a JSON body in nginx's
   log, JSON in a URL, or Python's `repr` in a JSON log. README.md says that these escapes are seen
   through, and each of them is by itself. The list has `user alice`, `user 张三` and
   `keep tom@vendor.com`.

   | Input | Right | Got |
   |-|-|-|
   | `{\x22to\x22:\x22hi\x5Cnalice \x5Cu5f20\x5Cu4e09\x22}` | both names replaced (rule 8) | unchanged |
   | `q=%22hi%5Cnalice%22` | alice replaced (rule 8) | unchanged |
   | `{"msg": "no file b'/home/\\xc3\\xa9mile/x'"}` | none of émile left (rule 1) | `/home/\\derek.stanton\\xa9mile/x` |
   | `{"msg": "bad body 'hi\\nalice@acme.com'"}` | her stand-in, nadia.acosta (rule 2) | `hi\\hazel.rowland@…` |
   | `{"msg": "bad body 'hi\\ntom@vendor.com'"}` | kept | `hi\\gideon.lambert@…` |

   The last two could also be read as a Windows domain and a user. If that's meant, NOTES.md's
   limits should have it.
4. **A line number of four digits is taken into the IPv6 address after it.**
   - Input: `999:2a00:1450:4009:81f:1:2:3:200e GET`, and the same with `1000:` and `1234:`, as
     `grep -n` prints them.
   - Right: one stand-in on all three lines, and the line numbers untouched (rules 1 and 2).
   - Got: `999:3669:2145:517a:16ec:d4ac:9958:cad7:35ab`, but then
     `1d95:c459:740c:d6f7:c21d:712d:972f:4189:200e` and `1f05:2ba7:6d21:dea3:a423:158e:caab:6622:200e`.
     One machine looks like three, and its last group shows.
5. **A curly apostrophe leaves part of a username.**
   - Input: `sean.o’brien@acme.com`, and `C:\Users\O’Brien` at the end of a line.
   - Right: all of each name is replaced (rule 1), as it is with `'`, and in `C:\Users\O’Brien\x`.
   - Got: `sean.o’elena.ellison@indigopoint.com` and `C:\Users\HELGA.GODDARD’Brien`.
6. **A color in the first number of a ::ffff: address makes it two addresses.**
   - Input: `::ffff:210.0.0.1`, through `grep --color=always -F 10.0.0.1`.
   - Right: `::ffff:210.55.100.238`, as with no color, since a color takes no room.
   - Got, colors aside: `::b574:667110.136.141.206`. With `keep 10.0.0.1`, it's `::b574:667110.0.0.1`,
     so most of an address is kept by an entry that doesn't cover it (rule 12).
7. **Kept text with a backslash is replaced if it's in quotes inside JSON.** The list has
   `keep systemd-fsck@dev-disk-by\x2duuid-12.service`.
   - Input: `{"log":"unit=\"systemd-fsck@dev-disk-by\\x2duuid-12.service\""}`.
   - Right: unchanged, as it is without the inner quotes, since an entry matches through escapes.
   - Got: `{"log":"unit=\"paula.zeller@gingersignal.russetworks\""}`.

### For the owner to decide
These follow from what README.md or NOTES.md says, or from text that reads two ways. I saw each of
them, and each could hurt a user.
- **`restore` turns kept text into somebody else's, and not rarely.** With 5,000 customers,
  `keep maya.gupta@vendor.com` came back with a customer's username under 5 keys of 20. With eight
  other Docker networks in the log, `keep 172.17.0.0/16` came back as one of those under 10 of 20.
  Should `hide` at least warn of a clash?
- **A `#` cuts a `keep` entry short, so it keeps other text.** `keep bob#1@vendor.com` shows a
  customer's `/home/bob`, and doesn't keep that address. Should a comment need a space before it?
- **A port right after a short IPv6 address is taken into it.** Node's `ECONNREFUSED ::1:5432` became
  `::1:fdb0`, and `2a00:1450::200e:443` got another stand-in than `2a00:1450::200e`.
- **These reach the vendor:** `ec2-81-2-69-142.compute.amazonaws.com`, the prompt `alice@web01:~$`,
  the `Smith` of `/Users/John Smith/x`, and the `alice` of `/home/staff/alice/x` and of
  `from=return-alice=acme.com@lists.org`. So does `alice.smith@ac`, where a log that's still being
  written ends in the middle of an address.
- **These get a second stand-in:** `CORP\tom@acme.com`, and `copy C:\Users\alice to backup\x`, which
  also loses `to backup`.
- **A mapping file is only refused if its first line starts a line of the log.** With a file's name
  in front, as `grep -H` prints it, its key goes through. After `tail -n +2`, its names do.
- **`suggest` still offers `domain 1000`** under `keep user@1000.service`, if an earlier `hide` put
  that name in the mapping file. That's the ticket's own example, for anyone who already has a file.
