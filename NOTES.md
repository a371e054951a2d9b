# Notes

## Open questions about the spec
None.

## Rules that must always hold
1. My mail never shows a prefix that's outside my registered blocks, even as a covering route, and goes only to my address.
2. I'm told of a change to my prefixes if, and only if, both later dumps differ from my baseline in that same way. A change is a community added or removed, a new prepend count or a new blackhole.
3. If none of my prefixes changed, I get no mail. Otherwise I get one in a run.
4. A route that's named as covering contains the blackholed prefix, and is in both later dumps and blackholed in neither. It's never news by itself.
5. A preview or a refused run mails nobody and changes no file. A run is always refused for a bad option, for a file that can't be read in full, is empty or stops partway through a line, and for a written baseline that lacks its last line.
6. The engineer is never told that a mail was sent when it wasn't, or that it wasn't when it may have been.
7. In a second run on the written baseline and the same two dumps, I get no mail if mine was sent, and otherwise exactly the mail that I was due.
8. What becomes of another customer's mail never changes what I'm told later, even about a prefix that we share. But if I'm renamed or newly given a prefix, I start from its unnamed line, whoever that was written for.
9. The next baseline's file is always as it was or the whole new baseline, even after a kill or a full disk.
10. No invisible character at a name's edge makes a customer of a comment, or two customers of one.
11. A written baseline's line is never ignored without a warning.

## Other rules
- A blackhole is marked by 65535:666 (RFC 7999), or by a community that `--blackhole` names.
- Announcements and withdrawals aren't reported, and nor are the communities and prepends that come or go with them. But a new prefix that both later dumps blackhole is.
- A dump is refused if two lines for a customer's prefix differ in their communities or prepends. So is a written baseline, if the two have the same name or none.
- Each change persists or not by itself: a community that both later dumps add is reported even if they differ in others. They have to agree on a new prepend count exactly, but may blackhole a prefix with different communities.
- A blackhole community that's added to an existing route is also listed as an added community. A lifted blackhole shows only as a removed community.
- A new blackhole's covering route is the longest that rule 4 allows, in the same address family. The baseline has no say in it, and the later dumps may differ in its prepends and other communities. If there's none, or it reaches outside the customer's blocks, the line is left out, so customers who share a blackhole may differ in that line.
- Prepend counts are compared even if the origin changed. A path that's empty or ends in a set has 0 prepends.
- A prefix inside several customers' blocks is reported to each. One that spans a customer's adjacent blocks, as a /23 does two /24s, is theirs. IPv4-mapped IPv6 prefixes don't count as IPv4.
- One bad line refuses the run, even if it's about nobody's prefix. A prefix needs its length, and can't have bits set past it.
- After a carriage return in a comment, a second comment counts as more text, but ordinary spacing doesn't.
- Names are compared exactly, so `Acme` and `ACME` are two customers.
- A customer has one mail address, which is ASCII. Customers who share one each get their own mail.
- The same file can't be given for two of the dumps, though a copy can. A dump that has routes, but none for a customer, gets a warning.
- Mails go out in the register's order. In each, prefixes and communities are in numeric order.
- Only a reply of 250 to 252 to the message accepts it, and only a whole 4xx or 5xx reply refuses it. Anything else leaves it in doubt, as does a relay that hangs up, or stops reading for 30 seconds, while a large mail is being written.
- Trouble with one mail, such as a refusal of MAIL, RCPT or DATA, doesn't stop the rest, and nothing is retried. If the relay can't be reached, or refuses the session or the login, the rest aren't tried. Sending also stops if an outcome can't be printed.
- The next baseline holds, for each customer and each prefix of theirs:
  - what their baseline had, present or absent, if they have changes on it and their mail wasn't sent, or if only one later dump has it;
  - nothing, if neither later dump has it;
  - otherwise their baseline's route with the reported changes, or for a new prefix the communities that both later dumps share and the first's prepend count. If both blackhole it and no blackhole community would be left, it gets the first's.
- A written baseline's first and last lines are taken literally, so not even a blank line may follow the last. A byte-order mark, CR LF and spaces around a line are allowed. Given as a later dump, it's read as a plain one.
- A fourth field that the register would refuse as a name, such as an empty one, is malformed. A written baseline with no customer's route gets the same warning as a dump, as well as any about ignored lines.
- The count of ignored lines includes repeated ones, whatever `--only` says. An unnamed line isn't counted if its prefix is any customer's, even one who has a named line too.
- The `--ca` file counts as an input, which the next baseline can't replace. If the next baseline's path is a link, the file that it leads to is replaced.
- A mail that the relay accepted counts as sent in the next baseline, even if its line couldn't be printed. If the next baseline can't be written, the exit code is 3 even if a mail failed too.
- Runs that write the same next baseline don't take turns. Each sends its own mails, and the last to finish wins.
