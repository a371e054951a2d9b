"""A small SMTP server for the scripts, which misbehaves as it's told to."""
import base64
import email
import email.policy
import socket
import ssl
import threading


class Relay:
    """`replies` maps the start of a command to its reply, or to None for a hang-up.
    The end of a message counts as the command `END recipient`. `mails` has a recipient and a
    message for each one that arrived."""

    def __init__(self, replies={}, tls=None, certificate=None):
        self.tls = tls
        self.certificate = certificate
        self.logins = []
        self.replies = replies
        self.mails = []
        self.connections = 0
        self.listener = socket.create_server(("127.0.0.1", 0))
        self.address = f"127.0.0.1:{self.listener.getsockname()[1]}"
        threading.Thread(target=self.serve, daemon=True).start()

    def recipients(self):
        return [recipient for recipient, _ in self.mails]

    def serve(self):
        while True:
            connection, _ = self.listener.accept()
            self.connections += 1
            with connection:
                try:
                    self.converse(connection)
                except OSError:
                    pass  # The program hung up, or this server was told to.

    def answer(self, connection, command, usual):
        reply = next((r for start, r in self.replies.items() if command.startswith(start)), usual)
        if reply is None:
            raise ConnectionAbortedError
        connection.sendall(reply.encode() + b"\r\n")
        return reply == usual

    def converse(self, connection):
        if self.tls == "implicit":
            connection = self.certificate.wrap_socket(connection, server_side=True)
        lines = connection.makefile("rb")
        recipients = []
        self.answer(connection, "GREETING", "220 relay.example")
        while command := lines.readline().decode().strip():
            if command.startswith("RCPT"):
                recipients.append(command[len("RCPT TO:<"):-1])
            if command.startswith("EHLO") and self.tls:
                self.answer(connection, command, "250-relay.example\r\n250-STARTTLS\r\n250 AUTH PLAIN")
            elif command == "STARTTLS":
                if self.answer(connection, command, "220 go on"):
                    connection = self.certificate.wrap_socket(connection, server_side=True)
                    lines = connection.makefile("rb")
            elif command.startswith("AUTH PLAIN"):
                assert isinstance(connection, ssl.SSLSocket)
                self.logins.append(base64.b64decode(command.split()[2]))
                self.answer(connection, command, "235 welcome")
            elif command != "DATA":
                self.answer(connection, command, "250 ok")
            elif self.answer(connection, command, "354 go on"):
                message = b"".join(iter(lambda: lines.readline() or b".\r\n", b".\r\n"))
                mail = email.message_from_bytes(message, policy=email.policy.default)
                self.mails += [(recipient, mail) for recipient in recipients]
                self.answer(connection, f"END {recipients[0]}", "250 queued")
