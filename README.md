# route-digest

route-digest is for a network provider's routing team. It mails each customer the changes to the routes for their own prefixes: communities that were added or removed, a new number of prepends, and prefixes that were newly blackholed.

You give it a register of the customers, a baseline of the routes as they were at the last report, and two later route dumps. It reports a change only if both later dumps differ from the baseline in the same way, so a brief flap isn't mailed. A customer with no changes gets no mail.

## A first run

Build the program, and preview the mails for the files in example/. A preview sends nothing.

    stet build
    tmp/main preview --register example/register.txt --baseline example/baseline.txt \
      --first example/first.txt --second example/second.txt

The preview prints two mails:

    To: Acme Corp <noc@acme.example>
    Subject: Route changes for Acme Corp: 2 prefixes, 1 newly blackholed

    Hello Acme Corp,

    The routes that we carry for your prefixes have changed since our last
    report. Each change below was seen in both of our latest route dumps.

    192.0.2.0/24
      Prepends changed from 0 to 2
      Communities added: 64500:1:30
      Communities removed: 64500:1:20

    192.0.2.66/32
      Newly blackholed
      Covering route: 192.0.2.0/24

    To: Birch Net <peering@birch.example>
    Subject: Route changes for Birch Net: 1 prefix

    Hello Birch Net,

    The routes that we carry for your prefixes have changed since our last
    report. Each change below was seen in both of our latest route dumps.

    198.51.100.0/24
      Prepends changed from 1 to 0

The third customer, Cedar Labs, gets no mail, because only one of the later dumps shows their change. The covering route in Acme's mail is the one that the blackholed addresses normally travel by.

## The daily routine

Once, start a baseline from a dump that customers needn't be told about:

    cp example/baseline.txt tmp/told.txt

Then each day, run `send` on the two latest dumps, and have the baseline replace itself, so that it remembers what each customer has been told:

    tmp/main send --register example/register.txt \
      --baseline tmp/told.txt --next-baseline tmp/told.txt \
      --first example/first.txt --second example/second.txt \
      --from routing@provider.example --relay 127.0.0.1:2525 --tls off

Unless an SMTP relay is listening on that port, this exits with 1 and prints:

    not sent: Acme Corp <noc@acme.example>: connection refused
    not sent: Birch Net <peering@birch.example>: not tried

For real use, name your own files, sender and relay, and leave out `--tls off`. Give the same `--blackhole` options every day, and start one run at a time.

Each mail gets a line. `sent` means that the relay accepted it, and `maybe sent` that the relay never gave a clear answer. A customer whose mail wasn't `sent` is still due their changes. So after exit code 1, run the same command again, and no mail that was `sent` goes out twice.

| Exit code | Meaning |
|-|-|
| 0 | The run succeeded. |
| 1 | A mail wasn't sent, or is in doubt. |
| 2 | The input or the options were refused, and nothing was sent. |
| 3 | The output or the next baseline couldn't be written. |

| Option | Meaning |
|-|-|
| `--next-baseline FILE` | After sending, write the next baseline to FILE. Without it, nothing is remembered between runs, so use `--only` to send again after a failure. `preview` ignores it. |
| `--blackhole COMMUNITY` | Count this community as marking a blackhole, besides 65535:666. It can be repeated. |
| `--only NAME` | Leave out all other customers, who are still due their changes. It can be repeated. |
| `--tls starttls`, `implicit` or `off` | Choose how to secure the connection. STARTTLS is required by default, and port 465 needs `implicit`. |
| `--ca FILE` | Trust the certificates in this PEM file, in place of the system's. |
| `--user NAME` | Log in over TLS, with the password in the environment variable SMTP_PASSWORD. |

## The files

Blank lines, and lines that start with `#`, are skipped. The register has one or more lines for each customer:

    # NAME | ADDRESS | BLOCKS
    Acme Corp | noc@acme.example | 192.0.2.0/24 2001:db8:a::/48

A dump has a line for each IPv4 or IPv6 prefix:

    # PREFIX | PATH | COMMUNITIES
    192.0.2.0/24 | 64500 64496 64496 | 64500:100 64500:1:20

The origin is the path's last AS number, and this path has one prepend. A path may include sets, such as `{64496,64497}`. A community has two 16-bit parts, and a large one has three 32-bit parts. The path and the communities may be empty.

A baseline is either a plain dump or a *written baseline*, which `--next-baseline` writes:

    # route-digest baseline
    192.0.2.0/24 | 64496 64496 | 64500:100
    192.0.2.66/32 | 64496 | 65535:666 | Acme Corp
    # end of baseline

A line with a name holds for that customer alone, ahead of an unnamed line. If the register no longer gives a line's prefix to anyone, or to the customer that it names, the line is ignored with a warning.

NOTES.md has the finer rules.

## Limits

**A change can be missed.**
- In a dump or the register, a cut between two lines can't be seen, and can lose a customer's changes for good. So make sure that the export has finished.
- A cut register gets no warning if it leaves no line of the baseline ignored.
- A customer whose name starts with `#` is taken for a comment, and is never mailed.
- A failed mail that's left to the next day loses any change that has ended by then.

**Mail can be repeated or wrong.** These are the main cases.
- If the next baseline couldn't be written, or the run was killed before writing it, the next run repeats this run's mails. After a kill, the mail after the last line may have gone out too.
- A mail that was `maybe sent` counts as not sent, so if it did arrive, that customer gets it twice.
- Two runs at once each send their own mails, and the last to finish leaves its baseline.
- Older or cut files can repeat mail, and so can renaming a customer who shares a prefix. Dumps that are older than the baseline mail the changes backward.

**There are four other limits.**
- A comment above a written baseline's first line makes it a plain dump, which gets no warning of ignored lines.
- A sender that only the relay rejects isn't refused at the start. It gives `not sent`, and exit code 1.
- A relay that trickles its reply holds up the run.
- Memory grows with each route's communities. With one on each, three dumps of a million customers' routes each take about 4 seconds and 500 MB, or 9 seconds and 700 MB with a next baseline. With ten, they take 2 to 3 GB.

## What's proved, and what's only tested

**Reading.** It's proved that a line which reaches the parser and can't be parsed is never passed over. A prefix is a customer's exactly if they registered every address in it. A dump or a baseline holds the route of each line that's about a customer's prefix (for a named line, that customer's), and no route that isn't on one of its lines. A written baseline gets its warning exactly if it has an ignored line.

Splitting a file into lines, refusing one that's cut short, and which lines are malformed are only tested. So are reading a community, giving a route its own path's prepend count, recognizing a written baseline's first and last lines, and what the warning says.

**Choosing the mails.** It's proved that each customer who has a change, and isn't left out by `--only`, has exactly one mail, with their own address, and that nobody else has any. The mail is written from exactly the changes that both later dumps show on that customer's prefixes, with covering routes as NOTES.md defines them.

The mails' words and order, and what `preview` prints, are only tested. A plain model checks them on a table of a million routes.

**Sending.** It's proved that nothing is sent by `preview`, or before every mail has been prepared. `send` tries each mail once, and stops early only if an attempt reports that the relay is unusable or an outcome can't be printed. A mail's line says `sent` exactly if the SMTP client read the relay's acceptance. These proofs stop at Stet's SMTP client, and rely on its own claims. The order of that client's steps, and that a mail's headers can be written, are checked as the program runs, and it stops with a panic if they're wrong.

That a mail really arrives, which failures make a relay unusable, TLS, logging in, and using or refusing the options are only tested, against simulated relays and a small real one. No provider's relay has been tried.

**The next baseline.** It's proved that `send` tries to save it, after the mails, exactly if it was asked for and the run wasn't refused. Its routes leave a customer whose mail was `sent` with no changes, and any other with exactly those that they were due, given the same dumps, register and `--blackhole` options. Nobody else's mail affects a customer's routes.

The rest is only tested: that each route is worked out from the right dumps, that the file reads back the same, that a failed write is reported, and that the file is as it was or whole after a kill, a power cut or a full disk.

`stet prove --list-claims` lists all that's proved, and `stet test --scripts` runs the tests.
