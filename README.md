# route-digest

Mails each customer the changes to the routes for their own prefixes: communities added or removed, a new prepend count, and new blackholes. It compares two later route dumps with a baseline, and reports a change only if both differ from the baseline in the same way. A customer with no changes gets no mail.

## Running it

Build it with `stet build`, which writes tmp/main. To see the mails for the files in example/:

    tmp/main preview --register example/register.txt --baseline example/baseline.txt \
      --first example/first.txt --second example/second.txt

To send them through a relay on this machine:

    tmp/main send --register example/register.txt --baseline example/baseline.txt \
      --first example/first.txt --second example/second.txt \
      --from routing@provider.example --relay 127.0.0.1:2525 --tls off

| Option | Meaning |
|-|-|
| `--blackhole COMMUNITY` | A community of your own that marks a blackhole, besides 65535:666. It can be repeated. |
| `--only NAME` | Leave out all other customers. It can be repeated. |
| `--tls starttls`, `implicit` or `off` | How to secure the connection. STARTTLS is required by default, and port 465 needs `implicit`. |
| `--ca FILE` | Trust the certificates in this PEM file, in place of the system's. |
| `--user NAME` | Log in over TLS, with the password in the environment variable SMTP_PASSWORD. |

`send` prints a line for each mail, which starts with `sent`, `not sent` or `maybe sent`. `sent` means that the relay accepted the mail, and `maybe sent` that it never gave a clear answer. **Nothing is remembered between runs,** so after a failure, name the customers who still need their mail with `--only`. If a run is killed, the mail after its last line may have gone out.

The exit code is 0 for success, 1 if a mail wasn't sent or is in doubt, 2 for bad input or options (nothing is sent), and 3 if the output couldn't be written. If a pipe's reader stops early, as `head` does, `preview` ends quietly with 141.

## The files

Blank lines, and lines that start with `#`, are skipped. A file is refused as cut short if it has no other line, or if its last line has no newline. **A cut between two lines can't be seen,** so make sure that the export has finished.

A dump has a line for each IPv4 or IPv6 prefix:

    # PREFIX | PATH | COMMUNITIES
    192.0.2.0/24 | 64500 64496 64496 | 64500:100 64500:1:20

The origin is the last AS number, and this path has one prepend. A path may include sets, such as `{64496,64497}`. A community has two 16-bit parts, and a large one has three 32-bit parts. The path and the communities may be empty.

The register has one or more lines for each customer:

    # NAME | ADDRESS | BLOCKS
    Acme Corp | noc@acme.example | 192.0.2.0/24 2001:db8:a::/48

Three dumps of a million customers' routes each take about 4 seconds and 500 MB. NOTES.md lists what was assumed where the spec is silent.

## What's proved

**Reading a line.** These start from the lines that reach the parser. That all of a file's lines do is only tested.
- A register with no customers, or a dump with no routes, is never used.
- A line that can't be parsed is never passed over. A line that can is refused only if it gives a customer a second mail address, or a customer's prefix a different route.
- A customer has exactly the IP addresses in the blocks on their own lines, and the mail address on those lines.
- A prefix is a customer's exactly if they registered every address in it, however those were cut into blocks.
- A dump holds the route of each line that's about a customer's prefix, and no other route. No later line alters one.
- A route has exactly its line's communities. Reading the text of one community is only tested.
- A path's prepend count is the number of times that the origin repeats at its end, after its first appearance. That a route gets the count for its line's path is only tested.

**Choosing the mails.**
- The register and each of the three dumps come from the file that's named for it.
- A customer's digest lists exactly the changes that both later dumps show, on that customer's prefixes. A prefix that's new or withdrawn has no changes, except that a new one can be newly blackholed. A route that's the same as the baseline's in either later dump has no change reported.
- Each customer who has such a change, and isn't left out by `--only`, has exactly one mail. Nobody else has any.
- A mail has its customer's address, and is worded from their name and their digest alone. That the words say what the digest does is only tested.

**Sending.** These stop at Stet's SMTP client, and rely on its own claims. Carrying bytes between that client and the relay is only tested.
- Nothing is sent by `preview`, or before every mail has been prepared.
- `send` tries each prepared mail once, in order, and no other. It stops early only if an attempt reports that the relay is unusable, or an outcome can't be printed. Which failures make a relay unusable is only tested.
- An attempt hands over that mail's subject and text at most once, with its customer's address as the only recipient.
- Each mail gets one line, for as long as lines can be printed. It starts with `sent` exactly if the client read the relay's acceptance, and with `maybe sent` exactly if the client was given the mail's text and then read neither that nor a refusal with a code of 400 or more. Otherwise it starts with `not sent`.
- Once the input has been accepted, `send` exits with 0 exactly if every mail was sent and its line was printed.

## What's checked as it runs

The SMTP client has to ask for its steps in the order that it documents, and a mail's headers have to be ones that can be written. If not, the run stops with a panic, and prints no line for that mail.

## What's only tested

- Splitting a file into lines, skipping comments, which lines count as malformed, and refusing a file that can't be read in full, stops partway through a line or is given twice. A simulation fails the reads, and a test cuts each file at every byte.
- The mails' words and order, and what `preview` prints. A plain model checks the whole preview of a million-route table, with overlapping and adjacent blocks and sets in paths. For a tenth of that table, it also checks what `send` delivers, with and without `--only`.
- That the relay, the sender and the TLS setting are the ones that the options give.
- That a mail really arrives, and that the printed outcome matches what the relay got. A scripted relay refuses, garbles, hangs up or goes silent at each turn of a session without TLS, and answers the message with every code. Simulations add network faults and kills.
- TLS and logging in, against a simulated relay and a small real one. No provider's relay has been tried.
