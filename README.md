# route-digest

Mails each customer the changes to the routes for their own prefixes: communities added or removed, a new prepend count, and new blackholes. It compares two later route dumps with a baseline, and reports a change only if both differ from the baseline in the same way. A customer with no changes gets no mail.

A new blackhole's entry names the route that its addresses normally travel by:

    192.0.2.66/32
      Newly blackholed
      Covering route: 192.0.2.0/24

That's the longest other prefix that contains it, is in both later dumps and is blackholed in neither. The line is left out if there's none, or if that route reaches outside the customer's own blocks. A change of covering route is never news by itself.

## Running it

Build it with `stet build`, which writes tmp/main. To see the mails for the files in example/:

    tmp/main preview --register example/register.txt --baseline example/baseline.txt \
      --first example/first.txt --second example/second.txt

To send them through a relay on this machine:

    tmp/main send --register example/register.txt --baseline example/baseline.txt \
      --first example/first.txt --second example/second.txt \
      --from routing@provider.example --relay 127.0.0.1:2525 --tls off

| Option | Meaning |
|-|-|
| `--next-baseline FILE` | After sending, write what each customer has been told to FILE, which may be the baseline itself. `preview` ignores it. |
| `--blackhole COMMUNITY` | A community of your own that marks a blackhole, besides 65535:666. It can be repeated. |
| `--only NAME` | Leave out all other customers. It can be repeated. |
| `--tls starttls`, `implicit` or `off` | How to secure the connection. STARTTLS is required by default, and port 465 needs `implicit`. |
| `--ca FILE` | Trust the certificates in this PEM file, in place of the system's. |
| `--user NAME` | Log in over TLS, with the password in the environment variable SMTP_PASSWORD. |

Any option but `--blackhole` and `--only` is refused if it's given twice, even with the same value. `--from` is refused if no mail could be sent from it, even when none is due. Its domain is used to greet the relay, so it has to be a valid host name, with no underscore.

`send` prints a line for each mail, which starts with `sent`, `not sent` or `maybe sent`. `sent` means that the relay accepted the mail, and `maybe sent` that it never gave a clear answer. Without `--next-baseline`, nothing is remembered between runs, so after a failure, name the customers who still need their mail with `--only`. If a run is killed, the mail after its last line may have gone out.

The exit code is 0 for success, 1 if a mail wasn't sent or is in doubt, 2 for bad input or options (nothing is sent), and 3 if the output or the next baseline couldn't be written. If a pipe's reader stops early, as `head` does, `preview` ends quietly with 141.

## The daily routine

Once, start the baseline from a dump that customers needn't be told about:

    cp dump-2027-01-05.txt told.txt

Then each day, give it the two latest dumps, and have the baseline replace itself:

    tmp/main send --register register.txt --baseline told.txt --next-baseline told.txt \
      --first dump-2027-01-06.txt --second dump-2027-01-07.txt \
      --from routing@provider.example --relay relay.provider.example:587

The next baseline takes in the changes that were mailed. It's written even if some mails failed, sending stopped early or none was due. A customer whose mail failed, is in doubt or was left out by `--only` is still due those changes. So after exit code 1, run the same command again, and no mail that was `sent` goes out again. Give the same `--blackhole` options every day, and start one run at a time.

A new prefix enters the baseline once both dumps have it, and is dropped once neither does, so a blackhole that comes back is reported again. Prefixes that are nobody's are left out, so they count as new once a customer is given them. NOTES.md has the exact rules.

**Mail can be repeated.** The main cases are:
- **The next baseline couldn't be written** (exit code 3). The next run on the old baseline repeats all of this run's mails.
- **The run was killed** before it had written the next baseline. The same goes for the mails that it had sent.
- **A mail was `maybe sent`.** It counts as not sent, so if it did arrive, that customer gets it twice.

That isn't the whole list. Two runs at once, older or cut files, and renaming a customer who shares a prefix can repeat mail too.

The file is always as it was or the whole new baseline. The run is refused before any mail if FILE is another of its input files, is a folder or can't be created. It's also refused if neither later dump has any customer's route, whatever `--only` says, since that would empty the baseline. A `preview`, or a `send` without `--next-baseline`, only warns of such dumps.

## The files

Blank lines, and lines that start with `#`, are skipped. Lines end with LF or CR LF, and a comment that has more text after a carriage return is refused, since that may be a hidden line. A file is refused as cut short if it has no other line, or if its last line has no newline. **In a dump or the register, a cut between two lines can't be seen,** so make sure that the export has finished. A prefix that's cut from both later dumps is dropped from the next baseline.

A dump has a line for each IPv4 or IPv6 prefix:

    # PREFIX | PATH | COMMUNITIES
    192.0.2.0/24 | 64500 64496 64496 | 64500:100 64500:1:20

The origin is the last AS number, and this path has one prepend. A path may include sets, such as `{64496,64497}`. A community has two 16-bit parts, and a large one has three 32-bit parts. The path and the communities may be empty.

The register has one or more lines for each customer:

    # NAME | ADDRESS | BLOCKS
    Acme Corp | noc@acme.example | 192.0.2.0/24 2001:db8:a::/48

A name, here or in a baseline, is refused if it starts or ends with a character that Unicode calls white space or default ignorable, such as a no-break space or the byte-order mark of a file that was joined on. The message gives its code, as in `U+FEFF`. Ordinary spacing around a field is fine, and so is a mark at the file's very start.

A baseline is a dump, or a file that `--next-baseline` wrote:

    # route-digest baseline
    192.0.2.0/24 | 64496 64496 | 64500:100
    192.0.2.66/32 | 64496 | 65535:666 | Acme Corp
    # end of baseline

With that first line, it may have no routes, and it's refused as cut short unless it ends with that last line. Its paths give only the prepend count. Where customers who share a prefix differ, each who has a route gets a line with their name. Such a line holds for that customer alone, ahead of an unnamed one, and is ignored if the register doesn't give them that prefix. An unnamed line holds for whoever has that prefix when it's read, including a customer who was renamed or newly given it, which spares a renamed customer old news.

If a written baseline has lines that are ignored, because the prefix is nobody's or isn't the named customer's, `preview` and `send` warn in one line on standard error, before any mail. It gives their count and the prefix on the first of them. The run goes on, since a register that was cut looks like a customer who left, and the next baseline leaves those lines out. A plain dump never gets this warning.

NOTES.md lists the rules that the spec leaves out.

## Limits

- A register or dumps that are cut between lines can lose a customer's changes for good.
- A customer whose name starts with `#` is taken for a comment, and never mailed.
- A failed mail that's left to the next day loses any change that has ended by then.
- Dumps that are older than the baseline mail the changes backward.
- A relay that trickles its reply holds up the run.
- Memory grows with each route's communities. With one on each, three dumps of a million customers' routes each take about 4 seconds and 500 MB, or 9 seconds and 700 MB with a next baseline. With ten, they take 2 to 3 GB.

## What's proved

**Reading a line.** These start from the lines that reach the parser. That all of a file's lines do is only tested.
- A register with no customers, or a dump with no routes, is never used. Only a written baseline may have no routes or name a customer, and it's used only if its last line is the closing one. Recognizing its first and last lines is only tested.
- A line that can't be parsed is never passed over. Any other line is refused only if it contradicts an earlier one, about a customer's mail address or their route for a prefix.
- A customer has exactly the IP addresses in the blocks on their own lines, and the mail address on those lines.
- No customer's name, and no name on a baseline's line, starts or ends with an invisible character. Which characters those are is only tested.
- A prefix is a customer's exactly if they registered every address in it, however those were cut into blocks.
- A dump or a baseline holds the route of each line that's about a customer's prefix, and no route that isn't on one of its lines. No later line alters one.
- A baseline's line that names a customer is kept if the prefix is theirs. It holds for them alone, ahead of an unnamed line.
- A baseline gets the warning of ignored lines exactly if it's a written one, and has a line whose prefix is nobody's or isn't the named customer's. The count and the prefix in the warning are only tested.
- A route has exactly its line's communities. Reading the text of one community is only tested.
- A path's prepend count is the number of times that the origin repeats at its end, after its first appearance. That a route gets the count for its line's path is only tested.

**Choosing the mails.** A customer's digest is the list of changes that their mail is written from.
- The register and each of the three dumps come from the file that's named for it.
- A customer's digest lists exactly the changes from their own baseline that both later dumps show, on that customer's prefixes. A prefix that's new or withdrawn has no changes, except that a new one can be newly blackholed. A route that's the same as the baseline's in either later dump has no change reported.
- A digest has a covering route only for a new blackhole. It's the longest other prefix that contains the blackholed one, is in both later dumps and is blackholed in neither. The digest has it exactly if there is one and it's inside that customer's blocks.
- Each customer who has such a change, and isn't left out by `--only`, has exactly one mail. Nobody else has any.
- A mail has its customer's address, and is worded from their name and their digest alone. That the words say what the digest does, including its covering routes, is only tested.

**Sending.** These stop at Stet's SMTP client, and rely on its own claims. Carrying bytes between that client and the relay is only tested.
- Nothing is sent by `preview`, or before every mail has been prepared.
- `send` tries each prepared mail once, in order, and no other. It stops early only if an attempt reports that the relay is unusable, or an outcome can't be printed. Which failures make a relay unusable is only tested.
- Every attempt tries to connect to the relay, so none fails just because the SMTP client won't take the sender.
- An attempt hands over that mail's subject and text at most once, with its customer's address as the only recipient.
- Each mail gets one line, for as long as lines can be printed. It starts with `sent` exactly if the client read the relay's acceptance, and with `maybe sent` exactly if the client was given the mail's text and then read neither that nor a refusal with a code of 400 or more. Otherwise it starts with `not sent`.
- Once the input has been accepted, `send` exits with 0 exactly if every mail was sent, its line was printed, and saving the next baseline reported no failure. If it reported one, `send` exits with 3. That a failed write is always reported is only tested.

**The next baseline.** These are about the routes that are handed over to be written. Writing them to the file, and reading them back, are only tested.
- `send` tries to save it exactly if it was asked for and the run wasn't refused. It does so after the mails, and counts a customer as mailed exactly if their mail was `sent`. `preview` never saves it.
- It's saved only if a later dump has a customer's route. That one such route is enough is only tested.
- The step that works out one route follows the rules in NOTES.md. That it's given the right routes to start from, with the two later dumps in the right order, is only tested.
- Nobody else's mail affects a customer's routes. Prefixes that are nobody's are left out.
- With the same two dumps, register and `--blackhole` options, a customer who was mailed has no changes left, and any other has exactly those that they were due.

## What's checked as it runs

The SMTP client has to ask for its steps in the order that it documents, and a mail's headers have to be ones that can be written. If not, the run stops with a panic, and prints no line for that mail.

## What's only tested

- Splitting a file into lines, skipping comments, which lines count as malformed, and refusing a file that can't be read in full, stops partway through a line or is given twice. A simulation fails the reads, a test cuts each file at every byte, and generated files mix LF, CR LF and lone carriage returns.
- That a repeated option or a bad sender is refused, with no mail and no file changed, and that other senders aren't.
- The mails' words and order, and what `preview` prints. A plain model checks the whole preview of a million-route table, with overlapping and adjacent blocks, nested routes and sets in paths. For a tenth of that table, it also checks what `send` delivers, with and without `--only`.
- The next baseline's text, and that it reads back the same. A plain model checks all of it for the million-route table, and the preview that follows. Generated runs of up to six days check that nothing is lost or repeated, and that one customer's mail doesn't affect another's.
- That the next baseline's file is as it was or whole, and which files are refused for it. Simulations add kills, power cuts, a failing or full disk and a second run at the same time. A script tries links, closed pipes and a failed write on a real disk.
- That the relay, the sender and the TLS setting are the ones that the options give.
- That a mail really arrives, and that the printed outcome matches what the relay got. A scripted relay refuses, garbles, hangs up or goes silent at each turn of a session without TLS, and answers the message with every code. Simulations add network faults and kills.
- TLS and logging in, against a simulated relay and a small real one. No provider's relay has been tried.
