# standin

standin lets you send a log to a vendor without exposing your customers. It replaces the log's email
addresses, IP addresses and home folder usernames with believable inventions, called stand-ins.
Colleagues still share a domain, and neighboring machines still share a subnet. It records each
stand-in in a private mapping file, so that it can translate the vendor's reply back.

To build it and put it on your PATH, run these commands in this folder:

    stet release -o out/standin
    export PATH="$PWD/out:$PATH"

## Hide a log, and translate the reply
Try this in an empty folder. It writes a small log, and `hide` makes a copy for the vendor:

    $ echo 'login alice@acme.com from 81.2.69.142' > app.log
    $ echo 'bob@acme.com opened /home/alice/notes.txt from 81.2.69.7' >> app.log
    $ standin hide --map private.map app.log > for-vendor.log
    standin: started a new mapping file. Keep it private.
    $ cat for-vendor.log
    login gemma.gibbs@clovermetrics.com from 67.159.245.214
    dmitri.salazar@clovermetrics.com opened /home/gemma.gibbs/notes.txt from 67.159.245.45

Suppose that the vendor's reply quotes the first line. `restore` puts the originals back in it:

    $ echo "Please check this $(head -n 1 for-vendor.log)" > reply.txt
    $ standin restore --map private.map reply.txt
    Please check this login alice@acme.com from 81.2.69.142

Your stand-ins will differ, since each mapping file has a random key. Use the same file to get the
same stand-ins in other logs, even in runs that overlap. If you name no log or reply, each command
reads standard input, and `hide` and `restore` keep up with `tail -f`.

**Never send the mapping file,** since it lists every original. If its mode gives its group or
others any right, even partway through a run, `hide` refuses it until you run `chmod 600` on it. So
it can't be on a disk that has no modes. The other commands warn of such a mode, and go on.

The exit code is 1 for trouble with the mapping file, and 3 if output was lost. It's 2 for an option
that's wrong or given twice, a bad list, or input that can't be read.

## Hide other names with a list
A name that's outside an email address or a home folder is replaced only if you list it. `suggest`
drafts a list from the names that it can recognize, and you add the rest. This example goes on from
the last:

    $ echo 'sudo: alice added Bob Jones on mx.acme.com' >> app.log
    $ (umask 077; standin suggest --map private.map app.log > names.txt)
    $ cat names.txt
    domain acme.com # 1
    user alice # 1
    user bob # 1
    $ echo 'user Bob Jones' >> names.txt
    $ standin hide --map private.map --names names.txt app.log | tail -n 1
    sudo: gemma.gibbs added Laura.Novak on cypressmart.clovermetrics.com

**A list is as private as the mapping file,** since it names your customers. Never send it. Nothing
checks who can read it, so set its mode yourself.

Each line of a list is `user NAME`, `domain NAME` or `keep TEXT`. A `#` always begins a comment, so
write `%23` for one in a name. A `%` and two hex digits can spell any byte but an ASCII letter or
digit, and `suggest` spells a name that way where it has to. To use two lists, join them in one.
`restore` needs no list.
- A listed name is replaced, in any capitals, wherever it stands alone, which means that no letter
  or digit touches it. So `alice-laptop` loses `alice`, and `malice` stays. Chinese and Japanese
  characters don't count as letters.
- It gets the stand-in that it has in an email address. `domain acme.com` takes along the `mx` of
  `mx.acme.com`, and `domain web01`, which has no dot, takes nothing along.
- Where things overlap, email addresses, IP addresses and home folders come first. Then the entry
  that starts first wins, and then the longest. On a tie, a domain with a dot beats a user, who
  beats a domain without one.
- A backslash is read both as itself and as an escape, so `CORP\tom` and `INFO\ttom` both lose
  `tom`.
- A list of 100,000 entries is about as fast as one of ten. `hide` reads it once, as it starts.

`suggest` knows the usernames and the parts of domains that are in the mapping file, or in the log's
email addresses and home folders. It prints those that stand alone, each with the number of places
where it does. Read its draft, and take out any harmless word, such as `root`. With `--names`, it
prints only what that list lacks, so add its lines to the list. It prints nothing until the log
ends, and holds a piped log in memory. It never makes or changes a mapping file.

## Keep what only looks private
Some harmless text looks like an address or a home folder. A `keep` line leaves it exactly as
written:

    $ echo 'keep Chrome/120.0.0.0' >> names.txt
    $ echo 'keep home/feed  # a route' >> names.txt
    $ echo '81.2.69.142 "GET /home/feed" Chrome/120.0.0.0' > web.log
    $ standin hide --map private.map --names names.txt web.log
    67.159.245.214 "GET /home/feed" Chrome/120.0.0.0

**Kept text reaches the vendor,** wherever it matches. So `keep home/feed` also shows the folder of
a customer whose username is feed. Make each entry as long as you can.
- The text matches as a user's name does: where it stands alone, in any capitals, and through colors
  and escapes. Leave the first slash off a route, or it won't match in `example.org/home/feed`.
- One match has to cover all of an email address, an IP address, a home folder's username, or a
  listed name with the parts that it takes along. What's only partly covered is replaced in full. So
  `keep acme.com` does nothing for `bob@acme.com`, and nor does `keep 10.0.0.1` for `bob@10.0.0.1`.
- An entry doesn't change what's found. If `user feed` is listed too, `feed` is replaced everywhere
  but in the route.
- `suggest --names` learns no name from what's kept, doesn't count it, and never prints a `keep`
  line. It still knows a name that an earlier `hide` put in the mapping file.
- Text that's kept in one place and replaced in another can give its stand-in away. A kept address
  no longer shares a subnet with its neighbors' stand-ins.
- `restore` can't tell kept text from a stand-in that's spelled the same, so it translates both. It
  may also translate a kept subnet. That's likeliest with private addresses, such as `10.1.0.0/16`.
  When `hide` reaches the end of its log, it warns of each entry that `restore` would now change,
  whether or not it matched, and its exit code stays 0:

      standin: line 2 of the list keeps text that restore would take for a stand-in.

  Check that text by hand in the reply. A later log can add a clash, and a run that's stopped early,
  as one after `tail -f` is, gives no warning. To check again, hide an empty log with the list.

## Read the result before you send it
- **Unpack an archive first.** `hide` stops at a line that it sees is compressed or UTF-16. But a
  compressed file that doesn't start a line goes through with every original in it. That happens to
  a `.gz` inside a tar file, or after a log with no last newline.
- **A name that stands alone stays unless it's listed,** and can give away the stand-in beside it.
  `suggest` can't know one that's never in an email address or a home folder, such as `Bob Jones`.
- A listed name stays in another spelling, such as `alice2`, `Jones, Bob` or `Bob+Jones`, and so
  does one that's split across lines or is in another encoding. It also stays where a byte that
  isn't UTF-8 touches it, or where only a color parts it from a word.
- Addresses and home folders come before listed names, so they can leave part or all of one.
  `/home/Bob Jones/x` leaves `Jones`, and `bob@acme.li` leaves a listed `li`.
- `ip-10-0-1-5` and MAC addresses aren't replaced, and nor is anything in base64, HTML entities or
  quoted-printable.
- A bounce address such as `<list-alice=acme.com@lists.org>` is hidden only if it fills its angle
  brackets. With none, or with `mailto:` inside them, what comes before the `=` can be shown.
- `/home/acme.com/alice`, `/home/a/alice` and `AzureAD\tom@acme.com` are hidden. So is a backup's
  `home/alice/`, but only if it has its last slash.
- Colors and the escapes of URLs, JSON and C are seen through, as in `alice%40acme.com`,
  `\u003calice@acme.com\u003e` or strace's `\0alice@acme.com\012`. An octal escape from `\1` to
  `\177` isn't, unless it begins with `\0`, so `"\1alice"`, `"\1181.2.69.142"` and
  `"bob\100acme.com"` are shown. No other escape between the same quotes counts then, except for a
  listed name.
- **Some unusual paths and addresses are missed or misread.** NOTES.md lists them under "Limits".
- When in doubt, `hide` replaces. So a version such as `120.0.0.0` or a route such as `/home/feed`
  changes too, unless you keep it. A listed `nancy` takes the `n` of a `\n` that `ancy` follows.
- Some things show on purpose: a domain's ending, such as `.com` or `.co.uk`, whether an address is
  private, and addresses such as `127.0.0.1`. Anyone who learns one real address also learns the
  leading bits that others share with it.
- An invention may happen to be someone's real address, so the vendor shouldn't contact one.

## Check a reply before you act on it
- **`restore` can rewrite the vendor's own subnet.** It translates any subnet that holds a stand-in,
  and says nothing. With many addresses in the log, that's likely for a wide one, such as the
  `52.84.0.0/15` of "allow our range". Take such a range from the reply as the vendor wrote it.
- A subnet is translated only if it's written as `73.48.47.0/24` is. One that has a netmask, after a
  slash or a space, stays as it is, and so does `73.48.47.*`.
- **Don't go back to an older copy of the mapping file.** Nothing can notice that a file has lost
  its end, since that looks like an older copy. `restore` then leaves the lost stand-ins as they
  are, until `hide` gives one to somebody else, whose name it then writes.
- NOTES.md's "Limits" has the rarer ways that a reply can come back wrong.

## What's proved, and what's only tested
The compiler proves these rules for every key and every input:
- The stand-ins of two IPv4 addresses, or two IPv6 ones, share exactly as many leading bits as the
  addresses do. Two machines never share a stand-in, even if one is written as ::ffff:a.b.c.d. An
  address's stand-in depends only on it and the key.
- Within a mapping, a username or a part of a domain keeps its stand-in, never shares it with
  another of its kind, and is never its own.
- `hide` replaces each thing that it finds, and doesn't keep, by its stand-in. It prints every other
  byte once and in order. So a name gets one stand-in wherever it's found as a username.
- `hide` prints no line before checking it for what it can't search, such as compressed data.
- An address or a name that `hide` would replace is kept if one match of a `keep` entry covers all
  of it, and not otherwise. Where an entry matches is only tested, and so is where the address or
  the name begins and ends.
- Where listed names overlap, the one that starts first is chosen, and then the longest. One that
  loses always begins inside a chosen one. Which kind of entry wins a tie is only tested. So is that
  a chosen name is then replaced, and NOTES.md has one rare exception to that.
- `restore` replaces a stand-in by the original that the mapping holds for it, and copies every
  other byte, apart from subnets. It misses no stand-in that's a word of its own, unless that
  overlaps another stand-in or a subnet, or begins with the 0 of a `\0`.
- `hide` adds lines to a mapping file only after seeing a mode that lets neither its group nor
  others read it, and syncs them before it prints. `restore` and `suggest` write to no file.

The proofs don't rule out a panic, and they don't cover the rest:
- **Finding the originals is only tested, so one that's misread can reach the vendor, or get a
  second stand-in.** The tests check what counts as an email address, an IP address or a home
  folder, which part is the username, how escapes, colors and addresses are read and written, and
  what can't be searched. They use examples, and generated logs that go through several runs with
  one mapping file.
- The same tests check that every invention has the form of a word, that `restore` finds one right
  after an escape or run together with something else, and how it chooses between two that overlap.
  Translating a subnet is only tested too.
- Reading a list, finding every name that stands alone, choosing which of its parts get a stand-in
  and leaving the rest of the line as it is with no list are only tested. So is all that `suggest`
  prints. These tests use examples, a slow model, and generated logs and lists.
- Reading a `keep` line, finding its matches and deciding how much they have to cover are tested in
  the same ways. So is that an entry doesn't change what's found, and that a list with none keeps
  nothing. Examples show that `suggest` passes over kept text. `hide`'s warnings are tested against
  what `restore` does, on generated lists and runs that overlap.
- Only tests show that a stand-in hides anything. The proofs would allow an address to stay as it
  is, or a name's stand-in to contain it.
- Reading the input in batches of whole lines is only tested.
- The proofs are about the mapping in memory. Tests show that the file reads back as that mapping,
  that a new one is private, and that it holds what was printed through crashes, power cuts and runs
  that overlap.
- The mapping file is checked for damage whenever it's read. Tests show that this notices a changed
  byte, and a line that's missing, repeated or moved.

`stet prove` checks the proofs, and `stet test --scripts` runs the tests.
