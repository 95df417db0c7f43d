# standin

Replaces the email addresses, IP addresses and home folder usernames in a log with believable
inventions, so that you can send it to a vendor. It also replaces the names that you list, wherever
they stand alone. Colleagues still share a domain, and neighboring machines still share a subnet. A
private mapping file translates the vendor's reply back.

Build it with `stet release -o out/standin`, and put out/ on your PATH.

Have `suggest` draft a list of names, edit it, hide the log, and translate the reply:

    $ cat app.log
    Accepted publickey for alice from 81.2.69.142
    sudo: alice : PWD=/home/alice ; USER=root
    From: Bob Jones <bob@acme.com> relay=mx.acme.com cc=root@acme.com
    $ (umask 077; standin suggest --map private.map app.log > names.txt)
    standin: there's no mapping file, so only this log's names are known.
    $ cat names.txt
    user alice # 2
    domain acme.com # 1
    user bob # 1
    user root # 1
    $ vi names.txt    # Take out root, and add "user Bob Jones".
    $ standin hide --map private.map --names names.txt app.log > for-vendor.log
    standin: started a new mapping file. Keep it private.
    $ cat for-vendor.log
    Accepted publickey for keiko.nakamura from 83.63.236.239
    sudo: keiko.nakamura : PWD=/home/keiko.nakamura ; USER=root
    From: Ingrid.Maddox <derek.mercer@ambergate.com> relay=marblegoods.ambergate.com cc=clara.ramsey@ambergate.com
    $ echo "Ask Ingrid.Maddox, and block 83.63.236.0/24" | standin restore --map private.map
    Ask Bob Jones, and block 81.2.69.0/24

Your stand-ins will differ, since each mapping file has a random key. Use the same file to get the
same stand-ins in other logs, even in runs that overlap. Never send it, since it lists every
original. `hide` refuses one that others can read, until you run `chmod 600` on it. With no log
named, each command reads standard input. `hide` and `restore` keep up with `tail -f`.

**A list is as private as the mapping file,** since it names your customers. Never send it. Nothing
checks who can read it, so set its mode yourself.

The exit code is 1 for trouble with the mapping file, 2 for an option that's wrong or given twice, a
bad list or input that can't be read, and 3 if output was lost. To use two lists, join them in one.

## Names that stand alone
Each line of a list is `user NAME`, `domain NAME` or `keep TEXT`, and `#` begins a comment. Write
`%23` for a `#` in a name. `--names` is optional, and `restore` needs no list.
- A name stands alone, in any capitals, where no letter or digit touches it. So `alice-laptop` loses
  `alice`, and `malice` stays. Chinese and Japanese characters don't count as letters.
- It gets the stand-in that it has in an email address. `domain acme.com` takes along the `mx` of
  `mx.acme.com`, and `domain web01`, with no dot, is replaced by itself.
- Email addresses, IP addresses and home folders come first. Then the entry that starts first wins,
  and then the longest. On a tie, a domain with a dot beats a user, who beats a domain without one.
- A backslash counts both ways, so `CORP\tom` and `INFO\ttom` both lose `tom`.
- A list of 100,000 entries is about as fast as one of ten. `hide` reads it once, as it starts.

`suggest` knows the usernames and the parts of domains that are in the mapping file, or in the log's
email addresses and home folders. It prints those that stand alone, with the number of places. With
`--names`, it prints only what that list lacks, so add its lines to the list. It prints nothing
until the log ends, and keeps a piped log in memory. It never makes or changes a mapping file.

## Keeping what only looks private
A `keep` line leaves text that the vendor needs exactly as written:

    $ cat names.txt
    keep getty@tty1.service
    keep Chrome/120.0.0.0
    keep home/feed  # a route
    $ cat web.log
    Started getty@tty1.service and serial-getty@tty1.service
    81.2.69.142 "GET /home/feed" Chrome/120.0.0.0
    $ standin hide --map private.map --names names.txt web.log
    Started getty@tty1.service and ida.holt@quillvale.mapletech
    83.63.236.239 "GET /home/feed" Chrome/120.0.0.0

**Kept text reaches the vendor,** wherever it matches. So `keep home/feed` also shows the folder of
a customer whose username is feed. Make each entry as long as you can.
- The text matches as a user's name does: where it stands alone, in any capitals, through colors and
  escapes. Leave the first slash off a route, or it won't match in `example.org/home/feed`.
- One match has to cover all of an email address, an IP address, a home folder's username, or a
  listed name with the parts that it takes along. What's only partly covered is replaced in full. So
  `keep acme.com` does nothing for `bob@acme.com`, and nor does `keep 10.0.0.1` for `bob@10.0.0.1`.
- An entry doesn't change what's found. With `user feed` listed too, `feed` is replaced everywhere
  but in the route.
- `suggest --names` learns no name from what's kept, doesn't count it, and never prints a `keep`
  line. It still knows a name that an earlier `hide` put in the mapping file, such as `1000`.
- What's kept in one place and replaced in another can give its stand-in away. A kept address no
  longer shares a subnet with its neighbors' stand-ins.
- `restore` can't tell kept text from a stand-in that's spelled the same, so it translates both. It
  may also translate a kept subnet. That's likeliest with private addresses, such as `10.1.0.0/16`.
  When `hide` reaches the end of its log, it warns of each entry that `restore` would now change,
  whether or not it matched, and its exit code stays 0:

      standin: line 2 of the list keeps text that restore would take for a stand-in.

  Check that text by hand in the reply. A later log can add a clash, and a run that's stopped early,
  as one after `tail -f` is, gives no warning. To check again, hide an empty log with the list.

## Read the result before you send it
- **Unpack an archive first.** `hide` stops at a line that it sees is compressed or UTF-16, but a
  `.gz` inside a tar file goes through with every original in it.
- **A name that stands alone stays unless it's listed,** and can give away the stand-in beside it.
  `suggest` can't know one that's never in an email address or a home folder, such as `Bob Jones`.
- A listed name stays in another spelling, such as `alice2`, `Jones, Bob`, `Bob+Jones`, one that's
  split across lines or one in another encoding. It also stays where a byte that isn't UTF-8 touches
  it, or where only a color parts it from a word.
- What comes first can leave part of a listed name, as `/home/Bob Jones/x` leaves `Jones`, or all of
  one that's a domain's ending, as `acme.li` leaves `li`.
- `ip-10-0-1-5` and MAC addresses aren't replaced, and nor is anything in base64, HTML entities or
  quoted-printable.
- Bounce addresses such as `<list-alice=acme.com@lists.org>` are hidden, and so are
  `/home/acme.com/alice`, `/home/a/alice`, a backup's `home/alice/` and `AzureAD\tom@acme.com`. But a
  bounce address needs its angle brackets, and `home/alice/` its last slash.
- Some unusual paths and addresses are missed or misread, such as `/home/staff/alice`,
  `nas:/home/john smith/x` and `ip81.2.69.142.25`. NOTES.md lists them under "Limits".
- Colors and the escapes of URLs, JSON and C are seen through, as in `alice%40acme.com`,
  `\u003calice@acme.com\u003e` or strace's `\0alice@acme.com\012`. Octal escapes from `\1` to `\177`
  aren't, unless they begin with `\0`.
- When in doubt it replaces, so a version such as `120.0.0.0` or a route such as `/home/feed`
  changes too, unless you keep it. A listed `nancy` takes the `n` of a `\n` that `ancy` follows.
- Some things show on purpose: a domain's ending, such as `.com` or `.co.uk`, whether an address is
  private, and addresses such as `127.0.0.1`. Anyone who learns one real address also learns the
  leading bits that others share with it.
- An invention may happen to be someone's real address, so the vendor shouldn't contact one.

## Check a reply before you act on it
- **`restore` can rewrite the vendor's own subnet.** It translates any subnet that holds a stand-in,
  and says nothing. With many addresses in the log, that's likely for a wide one, such as the
  `52.84.0.0/15` of "allow our range". Take such a range from the reply as the vendor wrote it.
- A subnet is translated only if it's written as `73.48.47.0/24` is, and not with a netmask or a
  `*`.
- NOTES.md's "Limits" has the rarer ways that a reply can come back wrong.

## What's proved, and what's tested
These are proved for every key and every input:
- The stand-ins of two IPv4 addresses, or two IPv6 ones, share exactly as many leading bits as the
  addresses do. Two machines never share a stand-in, even if one is written as ::ffff:a.b.c.d. An
  address's stand-in depends only on it and the key.
- Within a mapping, a username or a part of a domain keeps its stand-in, never shares it with
  another of its kind, and is never its own.
- `hide` replaces each thing that it finds, and doesn't keep, by its stand-in. It prints every other
  byte once and in order. So a name gets one stand-in wherever it's found as a username.
- `hide` prints no line before checking it for what it can't search, such as compressed data.
- An address or a name that `hide` would replace is kept if one match of a `keep` entry covers all
  of it, and not otherwise. Where an entry matches is only tested, and so is where the address or
  the name begins and ends.
- Where listed names overlap, the one that starts first is chosen, and then the longest. One that
  loses always begins inside a chosen one. Which kind of entry wins a tie is only tested. So is that
  a chosen name is then replaced, and NOTES.md has one rare exception to that.
- `restore` replaces a stand-in by the original that the mapping holds for it, and copies every
  other byte, apart from subnets. It misses no stand-in that's a word of its own, unless that
  overlaps another stand-in or a subnet, or begins with the 0 of a `\0`.
- `hide` adds lines to a mapping file only after seeing a mode that lets neither its group nor
  others read it, and syncs them before it prints. `restore` and `suggest` write to no file.

The proofs don't rule out a panic, and they stop short of these, which are only tested:
- **Finding things.** That's what counts as an email address, an IP address or a home folder, which
  part of it is the username, what an escape means and where it ends, which colors are kept from
  inside an original, what can't be searched, and how an address is read and spelled. For a reply,
  it's also that every invention has the form of a word, finding one right after an escape or run
  together with something else, and choosing between two that overlap. These are tested on examples,
  and on generated logs that go through several runs with one mapping file. **An original that's
  misread can reach the vendor, or get a second stand-in, despite the proofs.**
- **Listed names.** That's reading a list, finding every name that stands alone, which of its parts
  get a stand-in, that the rest comes out as it does with no list, and all that `suggest` prints.
  These are tested on examples, against a slow model, and on generated logs and lists.
- **Kept text.** That's reading a `keep` line, where it matches, how much it has to cover, that it
  doesn't change what's found, and that a list with no `keep` line keeps nothing. These are tested
  on examples, against a slow model, and on generated logs and lists. That `suggest` passes over
  kept text is tested on examples. `hide`'s warnings are tested against what `restore` does, on
  generated lists and runs that overlap.
- **That a stand-in hides anything.** The proofs would allow an address to stay as it is, or a
  name's stand-in to contain it.
- **Translating a subnet,** which is an address that wasn't given out and has a slash after it.
- **Reading the input** in batches of whole lines.
- **The mapping file.** The proofs are about the mapping in memory. Tests show that the file reads
  back as that mapping, that a new one is private, and that it keeps what was printed through
  crashes, power cuts and runs that overlap.

Damage is checked for whenever the mapping file is read, and that check is tested. It notices a
changed byte, and a line that's missing, repeated or moved. **It can't notice that the file has lost
its end,** since that looks like an older copy. `restore` then leaves the lost stand-ins as they
are, until `hide` gives one to somebody else, whose name it then writes. So don't go back to an
older copy.
