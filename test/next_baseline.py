#!/usr/bin/env python3
"""Has the built program write the next baseline on a real disk, with links, closed pipes and
writes that fail."""
import os
import resource
import subprocess
from pathlib import Path

from helpers import closed_pipe, expect, make_certificate, outcomes, run_check, send
from smtp_server import Relay

OPTIONS = ["--tls", "off", "--next-baseline", "baseline"]
FILES = {
    "register": "Ann | noc@a.example | 10.0.0.0/8\nZoë #2 | noc@z.example | 10.0.0.0/8\n",
    "baseline": "10.0.0.0/8 | 1 |\n",
    "first": "10.0.0.0/8 | 1 1 |\n",
    "second": "10.0.0.0/8 | 1 1 |\n",
}


def expect_only_ann_told():
    expect(Path("baseline").read_text("utf-8").splitlines(),
           ["# route-digest baseline", "10.0.0.0/8 | 64496 64496 | | Ann", "10.0.0.0/8 | 64496 | | Zoë #2",
            "# end of baseline"])


def expect_two_more_runs_to_mail_zoe_once():
    relay = Relay()
    expect(outcomes(send(relay, *OPTIONS)), (0, ["sent"]))
    expect(relay.recipients(), ["noc@z.example"])
    expect(outcomes(send(Relay(), *OPTIONS)), (0, []))


def a_mail_that_is_refused_or_in_doubt_is_still_due(reply, outcome):
    expect(outcomes(send(Relay({"END noc@z": reply}), *OPTIONS)), (1, ["sent", outcome]))
    expect_only_ann_told()
    expect_two_more_runs_to_mail_zoe_once()


def a_mail_is_remembered_even_if_its_line_cannot_be_printed(stderr):
    expect(outcomes(send(Relay(), *OPTIONS, stdout=closed_pipe(), stderr=stderr)), (3, []))
    expect_only_ann_told()
    expect_two_more_runs_to_mail_zoe_once()


def a_write_that_fails_partway_leaves_the_old_file_and_nothing_beside_it():
    run = send(Relay({"END noc@z": "554 spam"}), *OPTIONS,
               preexec_fn=lambda: resource.setrlimit(resource.RLIMIT_FSIZE, (30, 30)))
    expect(outcomes(run), (3, ["sent", "not sent"]))
    assert "the next baseline couldn't be written" in run.stderr
    expect((Path("baseline").read_text(), sorted(os.listdir())), (FILES["baseline"], sorted(FILES)))


def another_input_under_any_name_or_what_cannot_be_a_file_is_refused():
    make_certificate()
    os.symlink("second", "link")
    os.link("register", "hard-link")
    os.mkfifo("pipe")
    os.mkdir("folder")
    for name in ["ca.pem", "link", "hard-link", "pipe", "folder", "new-folder/", "x" * 300]:
        relay = Relay()
        run = send(relay, "--ca", "ca.pem", "--next-baseline", name)
        expect(outcomes(run), (2, []))
        assert name[:50] in run.stderr and relay.connections == 0
    expect({name: Path(name).read_text("utf-8") for name in FILES}, FILES)


def a_link_to_the_baseline_stays_a_link():
    os.symlink("baseline", "latest")
    expect(outcomes(send(Relay(), "--tls", "off", "--next-baseline", "latest", "--only", "Ann")), (0, ["sent"]))
    assert os.path.islink("latest")
    expect_only_ann_told()
    expect_two_more_runs_to_mail_zoe_once()


def the_warning_of_an_ignored_line_comes_before_the_first_outcome():
    Path("baseline").write_text(f"# route-digest baseline\n{FILES['baseline']}11.0.0.0/8 | 1 |\n# end of baseline\n")
    run = send(Relay(), *OPTIONS, stderr=subprocess.STDOUT)
    expect(outcomes(run), (0, ["route-digest", "sent", "sent"]))
    assert "11.0.0.0/8" in run.stdout


run_check(a_mail_that_is_refused_or_in_doubt_is_still_due, FILES, "554 spam", "not sent")
run_check(a_mail_that_is_refused_or_in_doubt_is_still_due, FILES, None, "maybe sent")
run_check(a_mail_is_remembered_even_if_its_line_cannot_be_printed, FILES, subprocess.PIPE)
run_check(a_mail_is_remembered_even_if_its_line_cannot_be_printed, FILES, subprocess.STDOUT)  # as after `2>&1 | head`
run_check(a_write_that_fails_partway_leaves_the_old_file_and_nothing_beside_it, FILES)
run_check(another_input_under_any_name_or_what_cannot_be_a_file_is_refused, FILES)
run_check(a_link_to_the_baseline_stays_a_link, FILES)
run_check(the_warning_of_an_ignored_line_comes_before_the_first_outcome, FILES)
