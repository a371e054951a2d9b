#!/usr/bin/env python3
"""Sends mail with the built program to a small SMTP server, which misbehaves as it's told to."""
import os

from helpers import closed_pipe, expect, make_certificate, outcomes, run_check, send
from smtp_server import Relay

CUSTOMERS = ["Ann", "Bob", 'Zoë, "Z" <x@evil.example>']
ALL_SENT = (0, ["sent"] * 3)
NONE_SENT = (1, ["not sent"] * 3)
WITH_PASSWORD = {**os.environ, "SMTP_PASSWORD": "hunter2"}


def line_for_each_customer(template):
    return "".join(template.format(n=n, name=name) + "\n" for n, name in enumerate(CUSTOMERS))


FILES = {
    "register": line_for_each_customer("{name} | noc@c{n}.example | 10.{n}.0.0/16"),
    "baseline": line_for_each_customer("10.{n}.0.0/16 | 1 |"),
    "first": line_for_each_customer("10.{n}.0.0/16 | 1 1 |"),
    "second": line_for_each_customer("10.{n}.0.0/16 | 1 1 |"),
}


def another_reader_finds_one_recipient_and_only_their_prefix():
    relay = Relay()
    expect(outcomes(send(relay, "--tls", "off")), ALL_SENT)
    for n, (name, (recipient, mail)) in enumerate(zip(CUSTOMERS, relay.mails, strict=True)):
        expect(recipient, f"noc@c{n}.example")
        expect([(to.display_name, to.addr_spec) for to in mail["To"].addresses], [(name, f"noc@c{n}.example")])
        expect(mail["Subject"], f"Route changes for {name}: 1 prefix")
        expect([line for line in mail.get_content().splitlines() if "/" in line], [f"10.{n}.0.0/16"])
    expect(len({mail["Message-ID"] for _, mail in relay.mails}), 3)


def trouble_with_one_mail_does_not_hold_up_the_next():
    for command, reply, outcome in [
        ("RCPT TO:<noc@c1", "550 no such \x1b[31muser", "not sent"),
        ("RCPT TO:<noc@c1", "451 try later", "not sent"),
        ("RCPT TO:<noc@c1", None, "not sent"),
        ("END noc@c1", "554-spam\r\n554 sent: Bob", "not sent"),
        ("END noc@c1", None, "maybe sent"),
        ("END noc@c1", "what?", "maybe sent"),
        ("END noc@c1", "299 odd", "maybe sent"),
    ]:
        relay = Relay({command: reply})
        run = send(relay, "--tls", "off")
        expect(outcomes(run), (1, ["sent", outcome, "sent"]))
        expect(relay.recipients(), [f"noc@c{n}.example" for n in ([0, 1, 2] if command.startswith("END") else [0, 2])])
        assert "\x1b" not in run.stdout


def each_mail_is_tried_after_a_refusal_of_mail_or_data():
    for command in ["MAIL", "DATA"]:
        for reply in ["451 try later", "554 no", None]:
            relay = Relay({command: reply})
            expect(outcomes(send(relay, "--tls", "off")), NONE_SENT)
            expect((relay.connections, relay.mails), (3, []))


def a_hang_up_after_accepting_is_no_failure():
    expect(outcomes(send(Relay({"QUIT": None}), "--tls", "off")), ALL_SENT)


def a_relay_that_turns_us_away_or_lacks_tls_is_tried_once():
    for relay, options in [(Relay({"GREETING": "554 go away"}), ["--tls", "off"]), (Relay(), []),
                           (Relay({"STARTTLS": "454 not now"}, tls="starttls"), [])]:
        expect(outcomes(send(relay, *options)), NONE_SENT)
        expect((relay.connections, relay.mails), (1, []))


def nothing_more_is_sent_once_outcomes_cannot_be_printed():
    relay = Relay()
    run = send(relay, "--tls", "off", stdout=closed_pipe())
    expect(outcomes(run), (3, []))
    expect(relay.recipients(), ["noc@c0.example"])
    assert "sent: Ann" in run.stderr


def both_kinds_of_tls_work_with_a_login():
    certificate = make_certificate()
    for kind in ["starttls", "implicit"]:
        relay = Relay(tls=kind, certificate=certificate)
        expect(outcomes(send(relay, "--tls", kind, "--ca", "ca.pem", "--user", "ann", env=WITH_PASSWORD)), ALL_SENT)
        expect((len(relay.mails), relay.logins), (3, [b"\0ann\0hunter2"] * 3))


def an_unknown_certificate_gets_neither_password_nor_mail():
    certificate = make_certificate()
    for kind in ["starttls", "implicit"]:
        relay = Relay(tls=kind, certificate=certificate)
        expect(outcomes(send(relay, "--tls", kind, "--user", "ann", env=WITH_PASSWORD)), NONE_SENT)
        expect((relay.mails, relay.logins), ([], []))


def a_wrong_password_is_tried_once_and_not_printed_if_echoed():
    relay = Relay({"AUTH": "535 hunter2 is wrong"}, tls="starttls", certificate=make_certificate())
    run = send(relay, "--ca", "ca.pem", "--user", "ann", env=WITH_PASSWORD)
    expect(outcomes(run), NONE_SENT)
    expect(len(relay.logins), 1)
    assert "hunter2" not in run.stdout + run.stderr


for check in [
    another_reader_finds_one_recipient_and_only_their_prefix,
    trouble_with_one_mail_does_not_hold_up_the_next,
    each_mail_is_tried_after_a_refusal_of_mail_or_data,
    a_hang_up_after_accepting_is_no_failure,
    a_relay_that_turns_us_away_or_lacks_tls_is_tried_once,
    nothing_more_is_sent_once_outcomes_cannot_be_printed,
    both_kinds_of_tls_work_with_a_login,
    an_unknown_certificate_gets_neither_password_nor_mail,
    a_wrong_password_is_tried_once_and_not_printed_if_echoed,
]:
    run_check(check, FILES)
