# standin

Replaces the email addresses, IP addresses and home folder usernames in a log with believable
inventions, so that you can send it to a vendor. Colleagues still share a domain, and neighboring
machines still share a subnet. A private mapping file translates the vendor's reply back.

Build it with `stet release -o out/standin`, and put out/ on your PATH.

    $ cat app.log
    login alice@acme.com from 81.2.69.142
    bob@acme.com from 81.2.69.7 opened /home/alice/notes.txt
    $ standin hide --map private.map app.log > for-vendor.log
    standin: started a new mapping file. Keep it private.
    $ cat for-vendor.log
    login selma.vaughn@garnetware.com from 74.4.215.28
    enzo.kendall@garnetware.com from 74.4.215.229 opened /home/selma.vaughn/notes.txt
    $ echo "Ask selma.vaughn, and block 74.4.215.0/24" | standin restore --map private.map
    Ask alice, and block 81.2.69.0/24

Your stand-ins will differ, since each mapping file has a random key. Use the same file to get the
same stand-ins in other logs, even in runs that overlap. Never send it, since it lists every
original. `hide` refuses one that others can read, until you run `chmod 600` on it. With no log
named, both commands read standard input, and keep up with `tail -f`.

The exit code is 1 for trouble with the mapping file, 2 for a wrong option or input that can't be
read, and 3 if output was lost.

## Read the result before you send it
- **A name that stands alone isn't replaced,** as in `user=alice`, `alice@laptop`, `db.acme.com` or
  `ip-10-0-1-5`. Nor are MAC addresses, or anything in base64, HTML entities or quoted-printable.
  Such a name can give away the stand-in beside it.
- Bounce addresses such as `<list-alice=acme.com@lists.org>` are hidden, and so are
  `/home/acme.com/alice`, `/home/a/alice`, a backup's `home/alice/` and `AzureAD\tom@acme.com`. But a
  bounce address needs its angle brackets, and `home/alice/` its last slash.
- Some unusual paths and addresses are missed, such as `/home/staff/alice`. NOTES.md lists them.
- Colors and the escapes of URLs, JSON and C are seen through, as in `alice%40acme.com` or
  `\u003calice@acme.com\u003e`. `hide` stops at a line that it sees is compressed or UTF-16.
- When in doubt it replaces, so a version such as `120.0.0.0` or a route such as `/home/feed`
  changes too.
- Some things show on purpose: a domain's ending, such as `.com` or `.co.uk`, whether an address is
  private, and addresses such as `127.0.0.1`. Anyone who learns one real address also learns the
  leading bits that others share with it.
- An invention may happen to be someone's real address, so the vendor shouldn't contact one.

## What's proved, and what's tested
These are proved for every key and every input:
- Two IPv4 addresses, or two IPv6 ones, share exactly as many leading bits afterward as before. Two
  machines never share a stand-in, even if one is written as ::ffff:a.b.c.d. An address's stand-in
  depends only on it and the key.
- Within a mapping, a username or a part of a domain keeps its stand-in, never shares it with
  another of its kind, and is never its own.
- `hide` prints the mapping's stand-in in the place of each thing that it finds, and every other
  byte once and in order. So a name that's found twice as a username gets one stand-in. It checks
  all of its input for what it can't search before printing that part.
- `restore` replaces a stand-in by the original that the mapping holds for it, and copies every
  other byte, apart from subnets. It misses no stand-in that's a word of its own, unless another
  begins inside it.
- `hide` adds lines to a mapping file only after seeing a mode that lets neither its group nor
  others read it, and syncs them before it prints. `restore` writes to no file.

The proofs don't rule out a panic, and they stop short of these, which are only tested:
- **Finding things.** That's what counts as an email address, an IP address or a home folder, which
  part of it is the username, what an escape means and where it ends, which colors are kept from
  inside an original, what can't be searched, and how an address is read and spelled. For a reply,
  it's also that every invention has the form of a word, and finding one right after an escape or
  run together with something else. These are tested on examples, and on generated logs that go
  through several runs with one mapping file.
- **That a stand-in hides anything.** The proofs would allow an address to stay as it is, or a
  name's stand-in to contain it.
- **Translating a subnet,** which is an address that wasn't given out and has a slash after it.
- **Reading the input** in batches of whole lines.
- **The mapping file.** The proofs are about the mapping in memory. Tests show that the file reads
  back as that mapping, that a new one is private, and that it keeps what was printed through
  crashes, power cuts and runs that overlap.

Damage is checked for whenever the mapping file is read, and that check is tested. It notices a
changed byte, and a line that's missing, repeated or moved. **It can't notice that the file has lost
its end,** since that looks like an older copy. `restore` then leaves the lost stand-ins as they
are, until `hide` gives one to somebody else, whose name it then writes. So don't go back to an
older copy.
