#!/usr/bin/env python3
"""Has the built program write the next baseline on a real disk, with links, closed pipes and
writes that fail."""
import os
import resource
import subprocess
from pathlib import Path

from smtp_server import Relay, expect

OLD = "10.0.0.0/8 | 1 |\n"
OPTIONS = ["--tls", "off", "--next-baseline", "baseline"]
Path("register").write_text("Ann | noc@a.example | 10.0.0.0/8\nZoë #2 | noc@z.example | 10.0.0.0/8\n", "utf-8")
Path("baseline").write_text(OLD)
for dump in ["first", "second"]:
    Path(dump).write_text("10.0.0.0/8 | 1 1 |\n")


def expect_only_ann_told():
    """Then puts the old baseline back."""
    expect(Path("baseline").read_text("utf-8").splitlines(),
           ["# route-digest baseline", "10.0.0.0/8 | 64496 64496 | | Ann", "10.0.0.0/8 | 64496 | | Zoë #2",
            "# end of baseline"])
    relay = Relay()
    expect(relay.send(*OPTIONS), (0, ["sent"]))
    expect([recipient for recipient, _ in relay.mails], ["noc@z.example"])
    expect(Relay().send(*OPTIONS), (0, []))
    Path("baseline").write_text(OLD)


# A mail that's refused or in doubt is still due.
for reply, outcome in [("554 spam", "not sent"), (None, "maybe sent")]:
    expect(Relay({"END noc@z": reply}).send(*OPTIONS), (1, ["sent", outcome]))
    expect_only_ann_told()

# A mail is remembered even if its line can't be printed anywhere, as after `2>&1 | head`.
closed_end, output = os.pipe()
os.close(closed_end)
for errors in [subprocess.PIPE, output]:
    expect(Relay().send(*OPTIONS, stdout=output, stderr=errors), (3, []))
    expect_only_ann_told()

# A write that fails partway leaves the old file, and nothing beside it.
names = sorted(os.listdir())
relay = Relay({"END noc@z": "554 spam"})
expect(relay.send(*OPTIONS, preexec_fn=lambda: resource.setrlimit(resource.RLIMIT_FSIZE, (30, 30))),
       (3, ["sent", "not sent"]))
assert "the next baseline couldn't be written" in relay.run.stderr
expect((Path("baseline").read_text(), sorted(os.listdir())), (OLD, names))

# Another input is refused under any name, and so is whatever can't be replaced by a file.
subprocess.run("openssl req -x509 -newkey ec -pkeyopt ec_paramgen_curve:P-256 -nodes -subj /CN=relay"
               " -keyout key.pem -out ca.pem".split(), check=True, capture_output=True)
os.symlink("second", "link")
os.link("register", "hard-link")
os.mkfifo("pipe")
os.mkdir("folder")
for name in ["ca.pem", "link", "hard-link", "pipe", "folder", "new-folder/", "x" * 300]:
    relay = Relay()
    expect(relay.send("--ca", "ca.pem", "--next-baseline", name), (2, []))
    assert name[:50] in relay.run.stderr and relay.connections == 0

# A link to the baseline stays a link.
os.symlink("baseline", "latest")
expect(Relay().send("--tls", "off", "--next-baseline", "latest", "--only", "Ann"), (0, ["sent"]))
assert os.path.islink("latest")
expect_only_ann_told()

# The warning of an ignored line is out before the first mail's outcome.
Path("baseline").write_text(f"# route-digest baseline\n{OLD}11.0.0.0/8 | 1 |\n# end of baseline\n")
relay = Relay()
expect(relay.send(*OPTIONS, stderr=subprocess.STDOUT), (0, ["route-digest", "sent", "sent"]))
assert "11.0.0.0/8" in relay.run.stdout
