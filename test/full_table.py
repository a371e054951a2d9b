#!/usr/bin/env python3
"""Previews random dumps the size of the Internet's routing table, and compares the whole output
with a plain model of the spec."""
import os
import random
import socket
import subprocess

CUSTOMERS = 2_000  # Customer n has the IPv4 /16 and the IPv6 /32 with that number.
NETWORKS = 2_100
PREFIXES_PER_NETWORK = 256  # in each family
BLACKHOLES = {"65535:666", "64500:0:666"}
COMMUNITIES = ["9:1", "64500:100", "65535:666", "64500:0:666", "64500:1:2", "4294967295:1:2"]
INTRODUCTION = """The routes that we carry for your prefixes have changed since our last
report. Each change below was seen in both of our latest route dumps.
"""
random.seed(1)


def ipv4(network, subnet):
    return f"{1 + network // 256}.{network % 256}.{subnet}.0"


def ipv6(network, subnet):
    return socket.inet_ntop(socket.AF_INET6, socket.inet_pton(socket.AF_INET6, f"2a00:{network:x}:{subnet:x}::"))


def random_route():
    """Returns a path and its communities, or None for a prefix that a dump lacks."""
    if random.random() < 0.1:
        return None
    return (random.choices(["64496", "64497"], k=random.randrange(5)),
            random.sample(COMMUNITIES, random.randrange(4)))


def prepends(path):
    count = 0
    while count + 1 < len(path) and path[-2 - count] == path[-1]:
        count += 1
    return count


def expected_lines(baseline, first, second):
    if not first or not second:
        return []
    lines = []
    was, one, two = set(baseline[1] if baseline else []), set(first[1]), set(second[1])
    if one & BLACKHOLES and two & BLACKHOLES and not was & BLACKHOLES:
        lines.append("  Newly blackholed\n")
    if not baseline:
        return lines
    if prepends(first[0]) == prepends(second[0]) != prepends(baseline[0]):
        lines.append(f"  Prepends changed from {prepends(baseline[0])} to {prepends(first[0])}\n")
    for verb, changed in [("added", (one & two) - was), ("removed", was - one - two)]:
        if changed:
            lines.append(f"  Communities {verb}: {' '.join(c for c in COMMUNITIES if c in changed)}\n")
    return lines


# Each prefix gets one of these histories. The first is a quiet one.
histories = [[(["64500", "64496"], ["9:1"])] * 3]
histories += [[random_route() for _ in range(3)] for _ in range(5_000)]
changes = ["".join(expected_lines(*history)) for history in histories]
fields = [[route and f"{' '.join(route[0])} | {' '.join(route[1])}" for route in history] for history in histories]

dumps, register, expected = [[], [], []], [], []
for network in range(NETWORKS):
    entries = []
    for address, length in [(ipv4, 24), (ipv6, 48)]:
        for subnet in range(PREFIXES_PER_NETWORK):
            prefix = f"{address(network, subnet)}/{length}"
            history = random.randrange(len(histories)) if network % 3 and random.random() < 0.2 else 0
            for dump, route in zip(dumps, fields[history]):
                if route:
                    dump.append(f"{prefix} | {route}\n")
            if changes[history]:
                entries.append(f"\n{prefix}\n{changes[history]}")

    if network >= CUSTOMERS:
        continue
    name, mailbox = f"Customer {network}", f"noc@c{network}.example"
    register.append(f"{name} | {mailbox} | {ipv4(network, 0)}/16 {ipv6(network, 0)}/32\n")
    if entries:
        blackholed = sum("blackholed" in entry for entry in entries)
        subject = f"{len(entries)} prefixes" + (f", {blackholed} newly blackholed" if blackholed else "")
        expected.append(f"To: {name} <{mailbox}>\nSubject: Route changes for {name}: {subject}\n\n"
                        f"Hello {name},\n\n{INTRODUCTION}{''.join(entries)}\n")

random.shuffle(dumps[1])
command = [os.environ["PROGRAM"], "preview", "--blackhole", "64500:0:666"]
for name, lines in zip(["register", "baseline", "first", "second"], [register, *dumps]):
    with open(name, "w") as file:
        file.writelines(lines)
    command += [f"--{name}", name]

actual = subprocess.run(command, check=True, capture_output=True, text=True).stdout
for got, wanted in zip(actual.splitlines(), "".join(expected).splitlines(), strict=True):
    assert got == wanted, f"expected {wanted!r}, but got {got!r}"
