# Notes

## Open questions about the spec
None.

## Rules that must always hold
1. My mail never shows a prefix that's outside my registered blocks, even as a covering route, and goes only to my address.
2. I'm told of a change to my prefixes if, and only if, both later dumps differ from my baseline in that same way. A change is a community added or removed, a new prepend count or a new blackhole.
3. If none of my prefixes changed, I get no mail. Otherwise I get one in a run.
4. A route that's named as covering contains the blackholed prefix, and is in both later dumps and blackholed in neither. It's never news by itself.
5. A preview or a refused run mails nobody and changes no file. A run is always refused for a bad option, for a file that can't be read in full, is empty or stops partway through a line, and for a written baseline that lacks its last line.
6. The engineer is never told that a mail was sent when it wasn't, or that it wasn't when it may have been.
7. In a second run on the written baseline and the same two dumps, I get no mail if mine was sent, and otherwise exactly the mail that I was due.
8. What becomes of another customer's mail never changes what I'm told later, even about a prefix that we share. But if I'm renamed or newly given a prefix, I start from its unnamed line, whoever that was written for.
9. The next baseline's file is always as it was or the whole new baseline, even after a kill or a full disk.
10. No invisible character at a name's edge makes a customer of a comment, or two customers of one.
11. A written baseline's line is never ignored without a warning.

## Other rules

### What's reported
- Announcements and withdrawals aren't reported, and nor are the communities and prepends that come or go with them. But a new prefix that both later dumps blackhole is.
- Each change persists or not by itself: a community that both later dumps add is reported even if they differ in others. They have to agree on a new prepend count exactly, but may blackhole a prefix with different communities.
- A blackhole community that's added to an existing route is also listed as an added community. A lifted blackhole shows only as a removed community.
- A new blackhole's covering route is the longest other prefix that rule 4 allows, in the same address family. The baseline has no say in it, and the later dumps may differ in its prepends and other communities. Its line comes straight after `Newly blackholed`. If there's none, or it reaches outside the customer's blocks, the line is left out, so customers who share a blackhole may differ in that line.
- Prepend counts are compared even if the origin changed. A path that's empty or ends in a set has 0 prepends.
- A prefix inside several customers' blocks is reported to each. One that spans a customer's adjacent blocks, as a /23 does two /24s, is theirs. IPv4-mapped IPv6 prefixes don't count as IPv4.
- Mails go out in the register's order. In each, prefixes and communities are in numeric order.

### Options and input
- Any option but `--blackhole` and `--only` is refused if it's given twice, even with the same value.
- `--from` is refused if no mail could be sent from it, even when none is due. Its domain is used to greet the relay, so it has to be a valid host name, with no underscore.
- The same file can't be given for two of the dumps, though a copy can.
- Lines end with LF or CR LF, and a file may start with a byte-order mark. A file with only comments and blank lines counts as empty.
- A comment that has more text after a carriage return is refused, since that may be a hidden line. A second comment counts as more text, but ordinary spacing doesn't.
- One bad line refuses the run, even if it's about nobody's prefix. A prefix needs its length, and can't have bits set past it.
- A dump is refused if two lines for a customer's prefix differ in their communities or prepends. So is a written baseline, if the two have the same name or none.
- A dump or a baseline with no customer's route gets a warning, as well as any about ignored lines.
- A name, in the register or a baseline, is refused if it's empty, has a control character, or starts or ends with a character that Unicode calls white space or default ignorable. The message gives an invisible character's code, as in `U+FEFF`. Ordinary spacing around a field is fine.
- Names are compared exactly, so `Acme` and `ACME` are two customers. A customer has one mail address, which is ASCII. Customers who share one each get their own mail.

### Sending and printing
- Only a reply of 250 to 252 to the message accepts it, and only a whole 4xx or 5xx reply refuses it. Anything else leaves it in doubt, as does a relay that hangs up, or stops reading for 30 seconds, while a large mail is being written.
- Trouble with one mail, such as a refusal of MAIL, RCPT or DATA, doesn't stop the rest, and nothing is retried. If the relay can't be reached, or refuses the session or the login, the rest aren't tried.
- If a pipe's reader stops early, as `head` does, `preview` ends quietly with 141.

### Reading a written baseline
- Its first and last lines are taken literally, so not even a blank line may follow the last, though spaces around a line are allowed. It may have no routes, and its paths give only the prepend count. Given as a later dump, it's read as a plain one.
- The warning of ignored lines is one line on standard error, before any mail, with their count and the prefix on the first of them. The run goes on, since a register that was cut looks like a customer who left, and the next baseline leaves those lines out.
- That count includes repeated lines, whatever `--only` says. An unnamed line isn't counted if its prefix is any customer's, even one who has a named line too.

### Writing the next baseline
- It's written even if some mails failed, sending stopped early or none was due. A mail that the relay accepted counts as sent, even if its line couldn't be printed. If it can't be written, the exit code is 3 even if a mail failed too.
- It holds, for each customer and each prefix of theirs:
  - what their baseline had, present or absent, if they have changes on it and their mail wasn't sent, or if only one later dump has it;
  - nothing, if neither later dump has it, so a blackhole that comes back is reported again;
  - otherwise their baseline's route with the reported changes, or for a new prefix the communities that both later dumps share and the first's prepend count. If both blackhole it and no blackhole community would be left, it gets the first's.
- Prefixes that are nobody's are left out, so they count as new once a customer is given them. Lines have names only where customers who share a prefix differ, and then each who has a route gets one.
- `send` is refused if the file is a folder, can't be created, or is any input but the baseline, including the `--ca` file. If its path is a link, the file that it leads to is replaced.
- `send --next-baseline` is also refused if neither later dump has any customer's route, whatever `--only` says, since that would empty the baseline.
