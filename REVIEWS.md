# Reviews

## 2027-01-07, at 7f6e485

**No bug found.** The gaps below are rules that README.md or NOTES.md gives, but they can hurt a user.

### What was tried, on the built program
- 400 random histories of five daily runs each, against a separate model. They had shared and adjacent blocks, prefixes from /0 to /128, `--only`, and mails that were refused or in doubt. All 4,466 mails agreed, including their covering routes.
- Odd names, mail addresses, prefixes and paths. Repeated lines, a baseline joined to itself, and a preview given as a dump.
- Links, devices and closed or full outputs. Inputs replaced during a run, signals, and two runs at once.
- Relays with pipelining, a size limit, no EHLO, AUTH LOGIN and odd replies. 3,000 mails with 64 file descriptors, and a mail of 200,000 prefixes over both kinds of TLS.
- A million routes, 300,000 customers, 300,000 IPv6 blackholes, and 100,000 communities on one route.

### For the owner to decide, worst first
In 1 and 2, the baseline has `192.0.2.0/24 | 1 2 | 1:1`, both later dumps have `192.0.2.0/24 | 1 2 2 | 1:2` and `192.0.2.66/32 | 2 | 65535:666`, and the baseline replaces itself.

1. **One run on an incomplete register loses changes for good, with no warning.** Birch holds the /24, and the baseline already has the blackhole too. Run `send` once with the register cut before Birch's line, and it exits with 0 and drops Birch's routes. With the line back, Birch is never told of the prepend or the communities, and is mailed the old blackhole as new. The same happens if both dumps are cut before Birch's routes. If they have no customer's route at all, there's a warning, but the whole baseline is emptied and the exit code is 0. Should a run that drops all of a customer's routes be refused?
2. **A renamed customer loses what they were due, or hears it twice, if they share a prefix.** Acme and Birch both hold the /24. Acme's mail is sent and Birch's is refused, so the baseline has only named lines. Rename Birch to `Birch Ltd`, and they're told of the blackhole but never of the prepend or the communities. Rename Acme instead, and they're told of the blackhole again. Neither gets a warning. Should a named line that's ignored get one?
3. **Forgetting `--blackhole` once hides a blackhole for as long as it lasts.** Both dumps add `192.0.2.66/32 | 2 | 64500:666`. After one `send --next-baseline` without `--blackhole 64500:666`, a run with it says "no changes to report".
4. **A customer isn't told when a blackhole is withdrawn.** If a blackholed /32 leaves both dumps, there's no mail, so the last that they heard is "Newly blackholed".
5. **A mail can report a change from a value that never persisted.** A new prefix has 3 prepends in the first dump and 0 in the second, and 0 from then on. The next day's mail says "Prepends changed from 3 to 0".
6. **A baseline that's cut between lines gets old blackholes mailed as new.** That goes for a plain dump, and also for a written baseline once someone puts a comment above its first line.
7. **Two runs at once mail every customer twice,** and both exit with 0.

### Also noticed
- README.md's "Mail is repeated in three cases" leaves out 1, 2, 6 and 7.
- README.md's 500 MB for a million routes held with one community on each. With ten, a preview took 2.2 GB, and a run with a next baseline took 2.8 GB.
- Named lines are slow if thousands of customers share a block. With 2,000 customers on the same 100 prefixes, a preview took 12 seconds.
- Two slips, made in a scratch copy, left the claims of the functions around them proved: swapping the later dumps in `next_route_for`, and having `save_baseline` ignore a full disk. Neither function has a claim. The committed code is right in both, and README.md now calls those jobs only tested.

## 2027-01-07, at f25d810

**One bug found,** on rare input. This review looked where the one above didn't.

### Bug: a register that's joined from two files can mail a commented-out customer
Each of these files starts with a byte-order mark, as some Windows editors write, and is read correctly by itself:

    printf '\357\273\277Acme | noc@acme.example | 192.0.2.0/24\n' > east
    printf '\357\273\277# Gone Ltd | noc@gone.example | 192.0.2.0/24\nBirch | noc@birch.example | 198.51.100.0/24\n' > west
    cat east west > register

The baseline has `192.0.2.0/24 | 1 2 | 1:1`, and both later dumps have `192.0.2.0/24 | 1 2 2 | 1:2`.

- **The right answer:** only Acme is mailed, or the run is refused, as it is for two dumps that are joined this way. Gone Ltd's line is a comment in its own file, and still looks like one. NOTES.md says that a name can't start with `#`, and its rule 1 keeps Acme's routes from anyone else.
- **What it did:** `send` mailed Acme's changes to noc@gone.example too, printed `sent: # Gone Ltd <noc@gone.example>` with the invisible mark before the `#`, and exited with 0 and no warning. A no-break space before the `#` does the same.
- **It also splits a customer in two.** Make west's only line `Acme | noc@acme.example | 198.51.100.0/24`, after its mark, and give that prefix the same change. Acme should get one mail (rule 4), but got two, with one prefix in each. With `--only Acme`, they got only east's prefix, and the exit code was 0.

### What was tried, on the built program
- Every Unicode character in a name, and about 2,500 names of quotes, spaces, encoded words and great length. Each accepted name was sent, read by another mail reader, and read back from a named baseline line.
- Joined registers and dumps, UTF-16, Latin-1 comments, other routers' notations, and 18,000 IPv6 prefixes spelled differently in the two dumps.
- Odd options and senders, inputs through /dev/stdin, odd file names and modes for the next baseline, and an empty environment.
- Certificate chains, a wrong host name, TLS 1.2, `--ca` against the system's roots, bad `--ca` files, and a login that isn't ASCII.
- Relays that stall for minutes in real time, read slowly, answer early or a byte at a time, reset after accepting, or add a reply after STARTTLS. A run that's suspended for five minutes, and one whose TLS helper is killed. 3,000 mails over each kind of TLS with 64 file descriptors. No mail was wrongly called `sent` or `not sent`.
- 200,000 customers who each share their block with one reseller, on 800,000 routes. That includes 10,000 `--only` options and a baseline of 1.6 million named lines. Each run took under 10 seconds.

### For the owner to decide, worst first
These follow the documented rules, and the review above doesn't list them.

1. **A customer whose name starts with `#` is never mailed, with no warning.** `#1 Hosting | a@a.example | 192.0.2.0/24` is skipped as a comment. So is a customer's line after a comment that ends in a lone CR.
2. **Leaving a failed mail to the next day can lose it,** though README.md offers that as an equal choice. Both dumps blackhole a /32, and the relay answers 451. If the next day's dump no longer has it, that run says "no changes to report", and the customer never hears of it. A pending change is also lost if its prefix leaves both dumps and then returns.
3. **Older dumps mail the changes backward.** After "Prepends changed from 0 to 1" is sent, a run on two dumps from before it mails "from 1 to 0" and exits with 0. The next run mails the first change again. Rerunning an earlier day's command is enough.
4. **A mail can look like a lifted blackhole while it's still in force.** The baseline has 65535:666, and the later dumps have 1:666 and 2:666, which `--blackhole` both names. The entry says only "Communities removed: 65535:666", which is also how a lifted one shows.
5. **A blackhole that's wider than a customer's block isn't reported to them.** Acme holds 192.0.2.0/24, and hears nothing when both dumps blackhole 192.0.0.0/22.
6. **A relay that trickles its reply holds up the whole run.** With a continuation line every 10 seconds, `send` was still on its second mail after 8 minutes, where a silent relay is given up on after 5. Ctrl-C during a run saves no next baseline, so the mails that were already sent go out again.
