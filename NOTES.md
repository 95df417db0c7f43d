# Notes

## Open questions about the spec
- **Should a name be hidden where it stands alone,** as in `user=alice` or `host=db.acme.com`? The
  spec lists email addresses, network addresses and home folders, so only those are replaced.
- **Is a MAC address a network address?** The spec speaks of subnets, so it's taken to mean IPv4
  and IPv6.

## Rules that must always hold
1. No email address, IP address or home folder's username reaches the vendor as it was, and the
   rest of the log is untouched.
2. One original always gets the same stand-in, in every run that uses the same mapping file.
3. Two originals never share a stand-in.
4. Two network addresses share exactly as many leading bits afterward as before.
5. A username gets the same stand-in in a path as in an email address, and colleagues still share
   a domain.
6. Whatever has been printed can be translated back, even after a crash.
7. Only its owner can read the mapping file.
