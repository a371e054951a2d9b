#!/usr/bin/env python3
"""Sends mail with the built program to a small SMTP server, which misbehaves as it's told to."""
import base64
import email
import email.policy
import os
import socket
import ssl
import subprocess
import threading

CUSTOMERS = ["Ann", "Bob", 'Zoë, "Z" <x@evil.example>']


class Relay:
    """`replies` maps the start of a command to its reply, or to None for a hang-up.
    The end of a message counts as the command `END recipient`."""

    def __init__(self, replies={}, tls=None):
        self.tls = tls
        self.logins = []
        self.replies = replies
        self.mails = {}
        self.connections = 0
        self.listener = socket.create_server(("127.0.0.1", 0))
        threading.Thread(target=self.serve, daemon=True).start()

    def serve(self):
        while True:
            connection, _ = self.listener.accept()
            self.connections += 1
            with connection:
                try:
                    self.converse(connection)
                except OSError:
                    pass  # The program hung up, or this server was told to.

    def answer(self, connection, command, usual):
        reply = next((r for start, r in self.replies.items() if command.startswith(start)), usual)
        if reply is None:
            raise ConnectionAbortedError
        connection.sendall(reply.encode() + b"\r\n")
        return reply == usual

    def converse(self, connection):
        if self.tls == "implicit":
            connection = certificate.wrap_socket(connection, server_side=True)
        lines = connection.makefile("rb")
        self.answer(connection, "GREETING", "220 relay.example")
        while command := lines.readline().decode().strip():
            if command.startswith("RCPT"):
                recipient = command[len("RCPT TO:<"):-1]
            if command.startswith("EHLO") and self.tls:
                self.answer(connection, command, "250-relay.example\r\n250-STARTTLS\r\n250 AUTH PLAIN")
            elif command == "STARTTLS":
                if self.answer(connection, command, "220 go on"):
                    connection = certificate.wrap_socket(connection, server_side=True)
                    lines = connection.makefile("rb")
            elif command.startswith("AUTH PLAIN"):
                assert isinstance(connection, ssl.SSLSocket)
                self.logins.append(base64.b64decode(command.split()[2]))
                self.answer(connection, command, "235 welcome")
            elif command != "DATA":
                self.answer(connection, command, "250 ok")
            elif self.answer(connection, command, "354 go on"):
                message = b"".join(iter(lambda: lines.readline() or b".\r\n", b".\r\n"))
                assert recipient not in self.mails
                self.mails[recipient] = email.message_from_bytes(message, policy=email.policy.default)
                self.answer(connection, f"END {recipient}", "250 queued")

    def send(self, *options, stdout=subprocess.PIPE):
        """Returns the exit code, and each customer's outcome."""
        self.run = subprocess.run(
            [os.environ["PROGRAM"], "send", "--from", "routing@provider.example",
             "--relay", f"127.0.0.1:{self.listener.getsockname()[1]}",
             "--register", "register", "--baseline", "baseline",
             "--first", "first", "--second", "second", *options],
            stdout=stdout, stderr=subprocess.PIPE, encoding="utf-8", timeout=30)
        lines = (self.run.stdout or "").splitlines()
        return self.run.returncode, [line.split(":")[0] for line in lines]


def expect(actual, expected):
    assert actual == expected, f"expected {expected!r}, but got {actual!r}"


def write_lines(name, line_for):
    with open(name, "w", encoding="utf-8") as file:
        file.writelines(line_for(n) + "\n" for n in range(len(CUSTOMERS)))


write_lines("register", lambda n: f"{CUSTOMERS[n]} | noc@c{n}.example | 10.{n}.0.0/16")
write_lines("baseline", lambda n: f"10.{n}.0.0/16 | 1 |")
for dump in ["first", "second"]:
    write_lines(dump, lambda n: f"10.{n}.0.0/16 | 1 1 |")

# Another mail reader finds one recipient in each mail, and only their prefix.
relay = Relay()
expect(relay.send("--tls", "off"), (0, ["sent"] * 3))
for n, name in enumerate(CUSTOMERS):
    mail = relay.mails[f"noc@c{n}.example"]
    expect([(to.display_name, to.addr_spec) for to in mail["To"].addresses], [(name, f"noc@c{n}.example")])
    expect(mail["Subject"], f"Route changes for {name}: 1 prefix")
    expect([line for line in mail.get_content().splitlines() if "/" in line], [f"10.{n}.0.0/16"])
expect(len({mail["Message-ID"] for mail in relay.mails.values()}), 3)

# Trouble with one customer's mail doesn't hold up the next.
for command, reply, outcome in [
    ("RCPT TO:<noc@c1", "550 no such \x1b[31muser", "not sent"),
    ("RCPT TO:<noc@c1", "451 try later", "not sent"),
    ("RCPT TO:<noc@c1", None, "not sent"),
    ("END noc@c1", "554-spam\r\n554 sent: Bob", "not sent"),
    ("END noc@c1", None, "maybe sent"),
    ("END noc@c1", "what?", "maybe sent"),
    ("END noc@c1", "299 odd", "maybe sent"),
]:
    relay = Relay({command: reply})
    expect(relay.send("--tls", "off"), (1, ["sent", outcome, "sent"]))
    assert "\x1b" not in relay.run.stdout

# A refusal of MAIL or DATA is about that mail alone, so each is tried, and none gets through.
for command in ["MAIL", "DATA"]:
    for reply in ["451 try later", "554 no", None]:
        relay = Relay({command: reply})
        expect(relay.send("--tls", "off"), (1, ["not sent"] * 3))
        expect((relay.connections, relay.mails), (3, {}))

# A hang-up after the relay has accepted the mail is no failure.
expect(Relay({"QUIT": None}).send("--tls", "off"), (0, ["sent"] * 3))

# A relay that turns us away is tried once. So is one without TLS, unless that was asked for.
for relay, options in [(Relay({"GREETING": "554 go away"}), ["--tls", "off"]), (Relay(), []),
                       (Relay({"STARTTLS": "454 not now"}, tls="starttls"), [])]:
    expect(relay.send(*options), (1, ["not sent"] * 3))
    expect((relay.connections, relay.mails), (1, {}))

# Nothing more is sent once the outcomes can't be recorded.
relay = Relay()
closed_end, output = os.pipe()
os.close(closed_end)
expect(relay.send("--tls", "off", stdout=output), (3, []))
expect(list(relay.mails), ["noc@c0.example"])
assert "sent: Ann" in relay.run.stderr

# TLS of both kinds, with a login.
subprocess.run(
    "openssl req -x509 -newkey ec -pkeyopt ec_paramgen_curve:P-256 -nodes -days 2 -subj /CN=relay"
    " -addext subjectAltName=IP:127.0.0.1 -addext basicConstraints=critical,CA:FALSE"
    " -keyout key.pem -out relay.pem".split(), check=True, capture_output=True)
certificate = ssl.SSLContext(ssl.PROTOCOL_TLS_SERVER)
certificate.load_cert_chain("relay.pem", "key.pem")
os.environ["SMTP_PASSWORD"] = "hunter2"
for kind in ["starttls", "implicit"]:
    relay = Relay(tls=kind)
    expect(relay.send("--tls", kind, "--ca", "relay.pem", "--user", "ann"), (0, ["sent"] * 3))
    expect((len(relay.mails), relay.logins), (3, [b"\0ann\0hunter2"] * 3))

    # A relay with an unknown certificate gets neither the password nor any mail.
    relay = Relay(tls=kind)
    expect(relay.send("--tls", kind, "--user", "ann"), (1, ["not sent"] * 3))
    expect((relay.mails, relay.logins), ({}, []))

# A wrong password is tried once, and isn't printed even if the relay echoes it.
relay = Relay({"AUTH": "535 hunter2 is wrong"}, tls="starttls")
expect(relay.send("--ca", "relay.pem", "--user", "ann"), (1, ["not sent"] * 3))
expect(len(relay.logins), 1)
assert "hunter2" not in relay.run.stdout + relay.run.stderr
