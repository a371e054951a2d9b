# route-digest

Mails each customer the changes to the routes for their own prefixes: communities added or removed, a new prepend count, and new blackholes. It compares two later route dumps with a baseline, and reports a change only if both differ from the baseline in the same way. A customer with no changes gets no mail.

## Running it

Build it with `stet build`, which writes tmp/main. To see the mails for the files in example/:

    tmp/main preview --register example/register.txt --baseline example/baseline.txt \
      --first example/first.txt --second example/second.txt

To send them through a relay on this machine:

    tmp/main send --register example/register.txt --baseline example/baseline.txt \
      --first example/first.txt --second example/second.txt \
      --from routing@provider.example --relay 127.0.0.1:2525 --tls off

| Option | Meaning |
|-|-|
| `--blackhole COMMUNITY` | A community of your own that marks a blackhole, besides 65535:666. It can be repeated. |
| `--only NAME` | Leave out all other customers. It can be repeated. |
| `--tls starttls`, `implicit` or `off` | How to secure the connection. STARTTLS is required by default, and port 465 needs `implicit`. |
| `--ca FILE` | Trust the certificates in this PEM file, in place of the system's. |
| `--user NAME` | Log in over TLS, with the password in the environment variable SMTP_PASSWORD. |

`send` prints a line for each mail, which starts with `sent`, `not sent` or `maybe sent`. `sent` means that the relay accepted the mail, and `maybe sent` that it never gave a clear answer. **Nothing is remembered between runs,** so after a failure, name the customers who still need their mail with `--only`. If a run is killed, the mail after its last line may have gone out.

The exit code is 0 for success, 1 if a mail wasn't sent or is in doubt, 2 for bad input or options (nothing is sent), and 3 if the output couldn't be written.

## The files

Blank lines, and lines that start with `#`, are skipped. A dump has a line for each IPv4 or IPv6 prefix:

    # PREFIX | PATH | COMMUNITIES
    192.0.2.0/24 | 64500 64496 64496 | 64500:100 64500:1:20

The origin is the last AS number, and this path has one prepend. A path may include sets, such as `{64496,64497}`. A community has two 16-bit parts, and a large one has three 32-bit parts. The path and the communities may be empty.

The register has one or more lines for each customer:

    # NAME | ADDRESS | BLOCKS
    Acme Corp | noc@acme.example | 192.0.2.0/24 2001:db8:a::/48

Three dumps of a million customers' routes each take about 4 seconds and 500 MB. NOTES.md lists what was assumed where the spec is silent.

## What's proved

For the routes and blocks as they were read:
- A customer's digest lists exactly the changes that both later dumps show, on prefixes inside that customer's blocks. A customer with no such change has no digest.
- A route that's the same as the baseline's in either later dump has no change reported.
- Adding a block, and joining it to adjacent ones, gives nobody an IP address that they didn't register.
- A prepend count is the number of times that the origin repeats at the end of the path, after its first appearance.
- A mail is composed only for a customer who has a digest, and is given that customer's registered address.
- Nothing is sent by `preview`, or before every mail has been prepared.

## What's only tested

- Reading the files, refusing a bad line, keeping every customer's route from a dump, and that adjacent blocks are always joined.
- That each digest becomes one mail, whose words say what the digest does. A plain model checks the whole preview of a million-route table.
- Sending, TLS, logging in and the outcome that's printed, against a simulated relay and a small real one that refuses and hangs up.
