"""What the scripts share: running the built program, and giving each check a folder of its own."""
import os
import ssl
import subprocess
import tempfile
from pathlib import Path

INPUTS = ["--register", "register", "--baseline", "baseline", "--first", "first", "--second", "second"]


def expect(actual, expected):
    assert actual == expected, f"expected {expected!r}, but got {actual!r}"


def run_check(check, files, *arguments):
    """Runs a check in a new folder, which has only these files, so that checks can come in any order."""
    home = os.getcwd()
    with tempfile.TemporaryDirectory(dir=home) as folder:
        os.chdir(folder)
        for name, text in files.items():
            Path(name).write_text(text, "utf-8")
        check(*arguments)
        os.chdir(home)


def run_program(*words, stdout=subprocess.PIPE, stderr=subprocess.PIPE, **process):
    """Runs the built program on the four input files in the current folder."""
    return subprocess.run([os.environ["PROGRAM"], *words, *INPUTS],
                          stdout=stdout, stderr=stderr, encoding="utf-8", timeout=120, **process)


def send(relay, *options, **process):
    return run_program("send", "--from", "routing@provider.example", "--relay", relay.address, *options, **process)


def outcomes(run):
    """Returns the exit code, and how each line of the output starts, such as `sent`."""
    return run.returncode, [line.split(":")[0] for line in (run.stdout or "").splitlines()]


def closed_pipe():
    """Returns the writing end of a pipe that nobody reads."""
    reading_end, writing_end = os.pipe()
    os.close(reading_end)
    return writing_end


def make_certificate():
    """Writes a self-signed certificate to ca.pem, and returns what a relay needs to serve it."""
    subprocess.run(
        "openssl req -x509 -newkey ec -pkeyopt ec_paramgen_curve:P-256 -nodes -days 2 -subj /CN=relay"
        " -addext subjectAltName=IP:127.0.0.1 -addext basicConstraints=critical,CA:FALSE"
        " -keyout key.pem -out ca.pem".split(), check=True, capture_output=True)
    certificate = ssl.SSLContext(ssl.PROTOCOL_TLS_SERVER)
    certificate.load_cert_chain("ca.pem", "key.pem")
    return certificate
