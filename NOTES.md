# Notes

## Open questions about the spec
- **What is the team's text format?** The spec has no sample. A line is taken to be `PREFIX | PATH | COMMUNITIES`, and the register's is `NAME | ADDRESS | BLOCKS`.
- **How can the tool tell that a dump is complete?** A file that's empty or lacks its last newline is refused, even if it's whole. One that's cut between two lines is accepted, so changes after the cut are missed, and if it's the baseline, old blackholes after the cut are mailed as new. A closing line or a count in the format would settle it.
- **What marks a blackhole?** Taken to be 65535:666 (RFC 7999), and any community that the engineer names as the provider's own. If they forget to name it, a new prefix that has only that one isn't reported.
- **Does the origin's first appearance count as a prepend?** Taken as no: `64500 64496` has 0 prepends, and `64500 64496 64496` has 1. The same changes are found either way, but the numbers in the mail would be one higher.
- **What about a prefix that isn't in every dump?** The spec lists neither announcements nor withdrawals, so they aren't reported, and nor are the communities and prepends that come or go with them. But a new prefix that both later dumps blackhole is reported, since a blackhole is usually a new /32 or /128.
- **Can a dump have several routes for a prefix?** Taken as no. If two lines for a customer's prefix differ in their communities or prepends, the dump is refused, since nothing says which to compare.
- **Which dump is the next baseline?** That's left to the engineer. Neither later dump is always right. If it's the second, a change that first appeared there is never reported, even a blackhole. With either, a passing change in that dump is mailed in reverse the next day. The tool could instead write the next baseline, as the old one with the reported changes applied.

## Rules that must always hold
1. My mail never shows a prefix that's outside my registered blocks, and goes only to my address.
2. I'm told of a change only if both later dumps differ from the baseline in that same way.
3. I'm told of every such change to my prefixes: a community added or removed, a new prepend count, a new blackhole.
4. If none of my prefixes changed, I get no mail. Otherwise I get one in a run.
5. Nobody is mailed from a file that couldn't be read in full, is empty or stops partway through a line, or in a dry run.
6. The engineer is never told that a mail was sent when it wasn't, or that it wasn't when it may have been.

## Other rules
- Each change persists or not by itself: a community that both later dumps add is reported even if they differ in others. They have to agree on a new prepend count exactly, but may blackhole a prefix with different communities.
- A blackhole community that's added to an existing route is also listed as an added community. A lifted blackhole shows only as a removed community.
- Prepend counts are compared even if the origin changed. A path that's empty or ends in a set has 0 prepends.
- A prefix inside several customers' blocks is reported to each. One that spans a customer's adjacent blocks, as a /23 does two /24s, is theirs. IPv4-mapped IPv6 prefixes don't count as IPv4.
- One bad line refuses the run, even if it's about nobody's prefix. A prefix needs its length, and can't have bits set past it.
- Names are compared exactly, so `Acme` and `ACME` are two customers. A name can't start with `#`, since that makes its line a comment.
- A customer has one mail address, which is ASCII. Customers who share one each get their own mail.
- The same file can't be given for two of the dumps, though a copy can. A dump that has routes, but none for a customer, is accepted with a warning, which doesn't stop `send`.
- Mails go out in the register's order. In each, prefixes and communities are in numeric order.
- Only a reply of 250 to 252 to the message accepts it, and only a whole 4xx or 5xx reply refuses it. Anything else leaves it in doubt, as does a relay that hangs up, or stops reading for 30 seconds, while a large mail is being written.
- Trouble with one mail, such as a refusal of MAIL, RCPT or DATA, doesn't stop the rest, and nothing is retried. If the relay can't be reached, or refuses the session or the login, the rest aren't tried. Sending also stops if an outcome can't be printed.
