#!/usr/bin/env python3
"""Sends mail with the built program to a small SMTP server, which misbehaves as it's told to."""
import os
import ssl
import subprocess

from smtp_server import Relay, expect

CUSTOMERS = ["Ann", "Bob", 'Zoë, "Z" <x@evil.example>']


def write_lines(name, line_for):
    with open(name, "w", encoding="utf-8") as file:
        file.writelines(line_for(n) + "\n" for n in range(len(CUSTOMERS)))


write_lines("register", lambda n: f"{CUSTOMERS[n]} | noc@c{n}.example | 10.{n}.0.0/16")
write_lines("baseline", lambda n: f"10.{n}.0.0/16 | 1 |")
for dump in ["first", "second"]:
    write_lines(dump, lambda n: f"10.{n}.0.0/16 | 1 1 |")

# Another mail reader finds one recipient in each mail, and only their prefix.
relay = Relay()
expect(relay.send("--tls", "off"), (0, ["sent"] * 3))
for n, (name, (recipient, mail)) in enumerate(zip(CUSTOMERS, relay.mails, strict=True)):
    expect(recipient, f"noc@c{n}.example")
    expect([(to.display_name, to.addr_spec) for to in mail["To"].addresses], [(name, f"noc@c{n}.example")])
    expect(mail["Subject"], f"Route changes for {name}: 1 prefix")
    expect([line for line in mail.get_content().splitlines() if "/" in line], [f"10.{n}.0.0/16"])
expect(len({mail["Message-ID"] for _, mail in relay.mails}), 3)

# Trouble with one customer's mail doesn't hold up the next.
for command, reply, outcome in [
    ("RCPT TO:<noc@c1", "550 no such \x1b[31muser", "not sent"),
    ("RCPT TO:<noc@c1", "451 try later", "not sent"),
    ("RCPT TO:<noc@c1", None, "not sent"),
    ("END noc@c1", "554-spam\r\n554 sent: Bob", "not sent"),
    ("END noc@c1", None, "maybe sent"),
    ("END noc@c1", "what?", "maybe sent"),
    ("END noc@c1", "299 odd", "maybe sent"),
]:
    relay = Relay({command: reply})
    expect(relay.send("--tls", "off"), (1, ["sent", outcome, "sent"]))
    expect([recipient for recipient, _ in relay.mails],
           [f"noc@c{n}.example" for n in ([0, 1, 2] if command.startswith("END") else [0, 2])])
    assert "\x1b" not in relay.run.stdout

# A refusal of MAIL or DATA is about that mail alone, so each is tried, and none gets through.
for command in ["MAIL", "DATA"]:
    for reply in ["451 try later", "554 no", None]:
        relay = Relay({command: reply})
        expect(relay.send("--tls", "off"), (1, ["not sent"] * 3))
        expect((relay.connections, relay.mails), (3, []))

# A hang-up after the relay has accepted the mail is no failure.
expect(Relay({"QUIT": None}).send("--tls", "off"), (0, ["sent"] * 3))

# A relay that turns us away is tried once. So is one without TLS, unless that was asked for.
for relay, options in [(Relay({"GREETING": "554 go away"}), ["--tls", "off"]), (Relay(), []),
                       (Relay({"STARTTLS": "454 not now"}, tls="starttls"), [])]:
    expect(relay.send(*options), (1, ["not sent"] * 3))
    expect((relay.connections, relay.mails), (1, []))

# Nothing more is sent once the outcomes can't be recorded.
relay = Relay()
closed_end, output = os.pipe()
os.close(closed_end)
expect(relay.send("--tls", "off", stdout=output), (3, []))
expect([recipient for recipient, _ in relay.mails], ["noc@c0.example"])
assert "sent: Ann" in relay.run.stderr

# TLS of both kinds, with a login.
subprocess.run(
    "openssl req -x509 -newkey ec -pkeyopt ec_paramgen_curve:P-256 -nodes -days 2 -subj /CN=relay"
    " -addext subjectAltName=IP:127.0.0.1 -addext basicConstraints=critical,CA:FALSE"
    " -keyout key.pem -out relay.pem".split(), check=True, capture_output=True)
certificate = ssl.SSLContext(ssl.PROTOCOL_TLS_SERVER)
certificate.load_cert_chain("relay.pem", "key.pem")
os.environ["SMTP_PASSWORD"] = "hunter2"
for kind in ["starttls", "implicit"]:
    relay = Relay(tls=kind, certificate=certificate)
    expect(relay.send("--tls", kind, "--ca", "relay.pem", "--user", "ann"), (0, ["sent"] * 3))
    expect((len(relay.mails), relay.logins), (3, [b"\0ann\0hunter2"] * 3))

    # A relay with an unknown certificate gets neither the password nor any mail.
    relay = Relay(tls=kind, certificate=certificate)
    expect(relay.send("--tls", kind, "--user", "ann"), (1, ["not sent"] * 3))
    expect((relay.mails, relay.logins), ([], []))

# A wrong password is tried once, and isn't printed even if the relay echoes it.
relay = Relay({"AUTH": "535 hunter2 is wrong"}, tls="starttls", certificate=certificate)
expect(relay.send("--ca", "relay.pem", "--user", "ann"), (1, ["not sent"] * 3))
expect(len(relay.logins), 1)
assert "hunter2" not in relay.run.stdout + relay.run.stderr
