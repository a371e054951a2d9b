# Reviews

## 2027-01-07, at 7f6e485

**No bug found.** The gaps below are rules that README.md or NOTES.md gives, but they can hurt a user.

### What was tried, on the built program
- 400 random histories of five daily runs each, against a separate model. They had shared and adjacent blocks, prefixes from /0 to /128, `--only`, and mails that were refused or in doubt. All 4,466 mails agreed, including their covering routes.
- Odd names, mail addresses, prefixes and paths. Repeated lines, a baseline joined to itself, and a preview given as a dump.
- Links, devices and closed or full outputs. Inputs replaced during a run, signals, and two runs at once.
- Relays with pipelining, a size limit, no EHLO, AUTH LOGIN and odd replies. 3,000 mails with 64 file descriptors, and a mail of 200,000 prefixes over both kinds of TLS.
- A million routes, 300,000 customers, 300,000 IPv6 blackholes, and 100,000 communities on one route.

### For the owner to decide, worst first
In 1 and 2, the baseline has `192.0.2.0/24 | 1 2 | 1:1`, both later dumps have `192.0.2.0/24 | 1 2 2 | 1:2` and `192.0.2.66/32 | 2 | 65535:666`, and the baseline replaces itself.

1. **One run on an incomplete register loses changes for good, with no warning.** Birch holds the /24, and the baseline already has the blackhole too. Run `send` once with the register cut before Birch's line, and it exits with 0 and drops Birch's routes. With the line back, Birch is never told of the prepend or the communities, and is mailed the old blackhole as new. The same happens if both dumps are cut before Birch's routes. If they have no customer's route at all, there's a warning, but the whole baseline is emptied and the exit code is 0. Should a run that drops all of a customer's routes be refused?
2. **A renamed customer loses what they were due, or hears it twice, if they share a prefix.** Acme and Birch both hold the /24. Acme's mail is sent and Birch's is refused, so the baseline has only named lines. Rename Birch to `Birch Ltd`, and they're told of the blackhole but never of the prepend or the communities. Rename Acme instead, and they're told of the blackhole again. Neither gets a warning. Should a named line that's ignored get one?
3. **Forgetting `--blackhole` once hides a blackhole for as long as it lasts.** Both dumps add `192.0.2.66/32 | 2 | 64500:666`. After one `send --next-baseline` without `--blackhole 64500:666`, a run with it says "no changes to report".
4. **A customer isn't told when a blackhole is withdrawn.** If a blackholed /32 leaves both dumps, there's no mail, so the last that they heard is "Newly blackholed".
5. **A mail can report a change from a value that never persisted.** A new prefix has 3 prepends in the first dump and 0 in the second, and 0 from then on. The next day's mail says "Prepends changed from 3 to 0".
6. **A baseline that's cut between lines gets old blackholes mailed as new.** That goes for a plain dump, and also for a written baseline once someone puts a comment above its first line.
7. **Two runs at once mail every customer twice,** and both exit with 0.

### Also noticed
- README.md's "Mail is repeated in three cases" leaves out 1, 2, 6 and 7.
- README.md's 500 MB for a million routes held with one community on each. With ten, a preview took 2.2 GB, and a run with a next baseline took 2.8 GB.
- Named lines are slow if thousands of customers share a block. With 2,000 customers on the same 100 prefixes, a preview took 12 seconds.
- Two slips, made in a scratch copy, left the claims of the functions around them proved: swapping the later dumps in `next_route_for`, and having `save_baseline` ignore a full disk. Neither function has a claim. The committed code is right in both, and README.md now calls those jobs only tested.
