#!/usr/bin/env python3
"""Compares the mails with a plain model of the spec: a preview of random dumps the size of the
Internet's routing table, the next baseline for them, and then what's previewed and delivered for a
part of it. Each check gets its own copy of the files, so it may rewrite them."""
import collections
import gc
import itertools
import random
import socket

from helpers import expect, run_check, run_program, send
from smtp_server import Relay

CUSTOMERS = 2_000  # Customer n has the IPv4 and IPv6 networks with that number, or most of them.
TENANTS = 200  # Each has random blocks, which may be inside other customers'.
NETWORKS = 2_100
SUBNETS = 256  # A network is an IPv4 /16 of /24s, or an IPv6 /40 of /48s.
HOPS = ["64496", "64496", "64497", "64497", "{64496}", "{64496,64497}"]
BLACKHOLES = {"65535:666", "64500:0:666"}
FILE_NAMES = ["register", "baseline", "first", "second"]
OWN_BLACKHOLE = ["--blackhole", "64500:0:666"]
COMMUNITIES = ["9:1", "64500:100", "65535:666", "64500:0:666", "64500:1:2", "4294967295:1:2"]
INTRODUCTION = """The routes that we carry for your prefixes have changed since our last
report. Each change below was seen in both of our latest route dumps.
"""
random.seed(1)
gc.disable()  # The model's millions of objects have no cycles, and searching them is slow.


def ipv4(network, subnet):
    return f"{1 + network // 256}.{network % 256}.{subnet}.0"


def ipv6(network, subnet):
    return socket.inet_ntop(socket.AF_INET6, socket.inet_pton(socket.AF_INET6, f"2a00:{network:x}:{subnet:x}::"))


def prefix_text(family, network, first, size):
    """Returns the prefix that has `size` of a network's subnets, starting at `first`."""
    return f"{family(network, first)}/{(24 if family is ipv4 else 48) + 1 - size.bit_length()}"


def random_route():
    """Returns a path and its communities, or None for a prefix that a dump lacks."""
    if random.random() < 0.1:
        return None
    return (random.choices(HOPS, k=random.randrange(5)),
            random.sample(COMMUNITIES, random.randrange(4)))


def prepends(path):
    if path and path[-1].startswith("{"):
        return 0
    count = 0
    while count + 1 < len(path) and path[-2 - count] == path[-1]:
        count += 1
    return count


def expected_lines(baseline, first, second):
    if not first or not second:
        return []
    lines = []
    was, one, two = set(baseline[1] if baseline else []), set(first[1]), set(second[1])
    if one & BLACKHOLES and two & BLACKHOLES and not was & BLACKHOLES:
        lines.append("  Newly blackholed\n")
    if not baseline:
        return lines
    if prepends(first[0]) == prepends(second[0]) != prepends(baseline[0]):
        lines.append(f"  Prepends changed from {prepends(baseline[0])} to {prepends(first[0])}\n")
    for verb, changed in [("added", (one & two) - was), ("removed", was - one - two)]:
        if changed:
            lines.append(f"  Communities {verb}: {' '.join(c for c in COMMUNITIES if c in changed)}\n")
    return lines


def can_cover(_baseline, first, second):
    return first and second and not BLACKHOLES & {*first[1], *second[1]}


def expected_next(baseline, first, second, was_mailed):
    """Returns a customer's next route, as a line's path and communities, or None."""
    if not first and not second:
        return None
    if not first or not second or (expected_lines(baseline, first, second) and not was_mailed):
        if not baseline:
            return None
        count, kept = prepends(baseline[0]), set(baseline[1])
    else:
        one, two = set(first[1]), set(second[1])
        count, kept = prepends(first[0]), one & two
        if baseline:
            kept |= set(baseline[1]) & (one | two)
            if count != prepends(second[0]):
                count = prepends(baseline[0])
        if one & BLACKHOLES and two & BLACKHOLES and not kept & BLACKHOLES:
            kept |= one & BLACKHOLES
    return " ".join(["64496"] * (count + 1) + ["|"] + [c for c in COMMUNITIES if c in kept])


# Each prefix gets one of these histories. The first is a quiet one.
histories = [[(["64500", "64496"], ["9:1"])] * 3]
histories += [[random_route() for _ in range(3)] for _ in range(5_000)]
changes = ["".join(expected_lines(*history)) for history in histories]
fields = [[route and f"{' '.join(route[0])} | {' '.join(route[1])}" for route in history] for history in histories]
next_fields = [{was_mailed: expected_next(*history, was_mailed) for was_mailed in [False, True]} for history in histories]

register, mailboxes = [], {}
holders = collections.defaultdict(set)  # the customers who have registered each subnet


def add_line(name, mailbox, blocks):
    mailboxes[name] = mailbox
    register.append(f"{name} | {mailbox} | {' '.join(prefix_text(*block) for block in blocks)}\n")
    for family, network, first, size in blocks:
        for subnet in range(first, first + size):
            holders[family, network, subnet].add(name)


# A customer's network comes whole, in pieces on several lines, or with a quarter missing.
for network in range(CUSTOMERS):
    for piece in random.choice([[(0, 256)], [(0, 256)], [(192, 64), (0, 128), (128, 64)], [(0, 128), (192, 64)]]):
        add_line(f"Customer {network}", f"noc@c{network}.example", [(family, network, *piece) for family in [ipv4, ipv6]])

# Tenants crowd into the last networks, some of which are nobody else's. Each pair shares an address.
for tenant in range(TENANTS):
    network = random.randrange(CUSTOMERS - 20, CUSTOMERS + 20)
    add_line(f"Tenant {tenant}", f"noc@t{tenant // 2}.example",
             [(random.choice([ipv4, ipv6]), network, random.randrange(0, SUBNETS, size), size)
              for size in random.choices([1, 16, 64, 64, 128], k=random.randrange(7))])

# A dump has each subnet, and some of the prefixes that span several. These are in a mail's order.
announced = [(first, size) for first in range(SUBNETS) for size in [256, 128, 64, 1] if first % size == 0]


def with_covering_route(lines, name, subnet, earlier):
    """A prefix comes after all that contain it, and those are the earlier ones that have its first subnet."""
    around = [(size, prefix) for size, first, prefix, owners in earlier
              if first <= subnet < first + size and name in owners]
    if not around:
        return lines
    return lines.replace("  Newly blackholed\n", f"  Newly blackholed\n  Covering route: {min(around)[1]}\n")


def draw_table(networks):
    """Returns the input files, with dumps of these networks, then the mails that they should give, and
    then each prefix with its history and its owners."""
    dumps, entries, table = [[], [], []], {name: [] for name in mailboxes}, []
    carried = collections.defaultdict(list)  # each network's routes so far that can cover another
    for family, network, (first, size) in itertools.product([ipv4, ipv6], networks, announced):
        prefix = prefix_text(family, network, first, size)
        is_busy = network % 3 and (size > 1 or random.random() < 0.2)
        history = random.randrange(len(histories)) if is_busy else 0
        for dump, route in zip(dumps, fields[history]):
            if route:
                dump.append(f"{prefix} | {route}\n")
        owners = set.intersection(*(holders[family, network, subnet] for subnet in range(first, first + size)))
        table.append((prefix, history, owners))
        if changes[history]:
            for name in owners:
                lines = with_covering_route(changes[history], name, first, carried[family, network])
                entries[name].append(f"\n{prefix}\n{lines}")
        if size > 1 and can_cover(*histories[history]):
            carried[family, network].append((size, first, prefix, owners))

    random.shuffle(dumps[1])
    files = {name: "".join(lines) for name, lines in zip(FILE_NAMES, [register, *dumps])}
    return files, {name: expected_mail(name, own) for name, own in entries.items() if own}, table


def expected_mail(name, entries):
    """Returns its address, its To and Subject headers, and its body."""
    subject = f"Route changes for {name}: {len(entries)} {'prefix' if len(entries) == 1 else 'prefixes'}"
    if blackholed := sum("blackholed" in entry for entry in entries):
        subject += f", {blackholed} newly blackholed"
    return mailboxes[name], f"{name} <{mailboxes[name]}>", subject, f"Hello {name},\n\n{INTRODUCTION}{''.join(entries)}"


def expect_each(actual, expected):
    assert expected
    for got, wanted in zip(actual, expected, strict=True):
        expect(got, wanted)


def only_options(names):
    return [word for name in names for word in ["--only", name]]


def preview(options):
    run = run_program("preview", *options)
    expect(run.returncode, 0)
    return run


def check_preview(mails, options):
    run = preview(options)
    expect(run.stderr, "")
    expected = "".join(f"To: {to}\nSubject: {subject}\n\n{body}\n" for _, to, subject, body in mails)
    expect_each(run.stdout.splitlines(), expected.splitlines())


def check_send(mails, options):
    relay = Relay()
    run = send(relay, "--tls", "off", *options)
    expect(run.returncode, 0)
    expect_each(run.stdout.splitlines(), [f"sent: {to}" for _, to, _, _ in mails])
    expect_each([(recipient, mail["To"], mail["Subject"], mail.get_content().replace("\r\n", "\n"))
                 for recipient, mail in relay.mails], mails)


def expected_baseline(table, mailed):
    place = {name: at for at, name in enumerate(mailboxes)}
    yield "# route-digest baseline"
    for prefix, history, owners in table:
        routes = {name: next_fields[history][name in mailed] for name in sorted(owners, key=place.get)}
        if len(set(routes.values())) == 1:
            yield from (f"{prefix} | {route}" for route in set(routes.values()) if route)
        else:
            yield from (f"{prefix} | {route} | {name}" for name, route in routes.items() if route)
    yield "# end of baseline"


def check_next_baseline(mails, table):
    """--only leaves out most customers, and the relay refuses some of the tenants."""
    only = list(mailboxes)[CUSTOMERS - 10:]
    relay = Relay({"RCPT TO:<noc@t1": "550 no"})
    options = OWN_BLACKHOLE + only_options(only)
    expect(send(relay, "--tls", "off", "--next-baseline", "baseline", *options).returncode, 1)
    mailed = {name for name in only if name in mails and not mailboxes[name].startswith("noc@t1")}
    with open("baseline") as file:
        expect_each(file.read().splitlines(), list(expected_baseline(table, mailed)))
    check_preview([mail for name, mail in mails.items() if name not in mailed], OWN_BLACKHOLE)


def check_cut_register(table):
    """Mails the last tenants, so that they get named lines, and then cuts half of the tenants."""
    only = only_options(list(mailboxes)[-10:])
    expect(send(Relay(), "--tls", "off", "--next-baseline", "baseline", *only).returncode, 0)
    kept = set(list(mailboxes)[:-TENANTS // 2])
    with open("register", "w") as file:
        file.writelines(register[:-TENANTS // 2])
    owners = {prefix: names & kept for prefix, _, names in table}
    with open("baseline") as file:
        lines = [[field.strip() for field in line.split("|")] for line in file if not line.startswith("#")]
    ignored = [prefix for prefix, _, _, *name in lines if not owners[prefix] or not owners[prefix] >= set(name)]
    assert any(name and owners[prefix] and name[0] not in kept for prefix, _, _, *name in lines)
    expect(preview([]).stderr, f"route-digest: warning: baseline has {len(ignored)} ignored lines, whose prefix is"
                               f" nobody's or isn't the named customer's. The first is for {ignored[0]}\n")


def check_whole_table():
    files, mails, table = draw_table(range(NETWORKS))
    run_check(check_preview, files, mails.values(), OWN_BLACKHOLE)
    run_check(check_next_baseline, files, mails, table)


def check_last_tenth():
    """That part of the table has all of the tenants."""
    files, mails, table = draw_table(range(NETWORKS - 210, NETWORKS))

    # --only is given names out of order, a repeated one, and many that have no changes.
    for only in [[], random.sample(list(mailboxes), 700) + [next(iter(mails))] * 2]:
        options = OWN_BLACKHOLE + only_options(only)
        wanted = [mail for name, mail in mails.items() if not only or name in only]
        run_check(check_preview, files, wanted, options)
        run_check(check_send, files, wanted, options)
    run_check(check_cut_register, files, table)


check_whole_table()
check_last_tenth()
