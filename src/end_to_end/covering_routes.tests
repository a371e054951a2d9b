// The covering route that a new blackhole's entry names.
import server/scenarios { CommandResult, run_command, set_peer, write_file }
import ./helpers { Files, inputs, previewed, send_command, with_files }
import ./samples { acme_line, covered, sharers }

test "each new blackhole gets its own longest covering route" with scenarios {
  baseline = """
    192.0.2.0/24 | 64500 64496 | 64500:100
    192.0.2.0/25 | 64500 64496 | 64500:100
    192.0.2.0/26 | 64500 64496 | 64500:100
    """

  later = """
    {baseline}
    192.0.2.66/32 | 64500 64496 | 65535:666
    192.0.2.200/32 | 64500 64496 | 65535:666
    192.0.2.0/32 | 64500 64496 | 65535:666
    """

  changes = """
    192.0.2.0/32
      Newly blackholed
      Covering route: 192.0.2.0/26

    192.0.2.66/32
      Newly blackholed
      Covering route: 192.0.2.0/25

    192.0.2.200/32
      Newly blackholed
      Covering route: 192.0.2.0/24
    """

  with_files(Files(acme_line, baseline, later), () => {
    expect run_command("preview {inputs}")
      == CommandResult { stdout: previewed("Acme", "3 prefixes, 3 newly blackholed", changes) }
  })
}

test "a covering route has to be in both later dumps, and blackholed in neither" with scenarios {
  baseline = """
    192.0.2.0/24 | 64500 64496 | 64500:100
    192.0.2.0/25 | 64500 64496 | 64500:100
    192.0.2.64/28 | 64500 64496 | 64500:100
    192.0.2.64/29 | 64500 64496 | 64500:100
    """

  both = "192.0.2.0/24 | 64500 64496 | 64500:100\n192.0.2.66/32 | 64500 64496 | 65535:666"
  first = """
    192.0.2.64/26 | 64500 64496 | 64500:100
    192.0.2.64/28 | 64500 64496 | 64500:100
    192.0.2.64/29 | 64500 64496 | 64500:100 65535:666
    """

  second = """
    192.0.2.64/27 | 64500 64496 | 64500:100
    192.0.2.64/28 | 64500 64496 | 64500:100 65535:666
    192.0.2.64/29 | 64500 64496 | 64500:100
    """

  files = Files {
    register: acme_line,
    baseline,
    first: "{both}\n{first}",
    second: "{both}\n{second}",
  }

  with_files(files, () => {
    expect run_command("preview {inputs}")
      == CommandResult { stdout: previewed("Acme", "1 prefix, 1 newly blackholed", covered) }
  })
}

test "a covering route may be new, and comes ahead of prepends and communities" with scenarios {
  later = """
    192.0.2.0/24 | 64500 64496 | 64500:100
    192.0.2.0/25 | 64500 64496 64496 | 64500:0:666
    192.0.2.66/32 | 64500 64496 | 65535:666
    """

  changes = """
    192.0.2.0/25
      Newly blackholed
      Covering route: 192.0.2.0/24
      Prepends changed from 0 to 1
      Communities added: 64500:0:666
      Communities removed: 64500:100

    {covered}
    """

  with_files(Files(acme_line, "192.0.2.0/25 | 64500 64496 | 64500:100", later), () => {
    expect run_command("preview {inputs} --blackhole 64500:0:666")
      == CommandResult { stdout: previewed("Acme", "2 prefixes, 2 newly blackholed", changes) }
  })
}

test "a blackhole covers nothing, and an old one's new covering route isn't news" with scenarios {
  baseline = """
    192.0.2.0/24 | 64500 64496 | 64500:100
    198.51.100.0/24 | 64500 64496 | 64500:100
    198.51.100.7/32 | 64500 64496 | 65535:666
    198.51.100.9/32 | 64500 64496 | 65535:666
    """

  later = """
    192.0.2.0/24 | 64500 64496 | 64500:100 65535:666
    192.0.2.66/32 | 64500 64496 | 65535:666
    198.51.100.0/24 | 64500 64496 | 64500:100
    198.51.100.0/25 | 64500 64496 | 64500:100
    198.51.100.7/32 | 64500 64496 | 64500:200 65535:666
    198.51.100.9/32 | 64500 64496 | 65535:666
    """

  changes = """
    192.0.2.0/24
      Newly blackholed
      Communities added: 65535:666

    192.0.2.66/32
      Newly blackholed
    """

  acme = previewed("Acme", "2 prefixes, 2 newly blackholed", changes)
  birch = previewed("Birch", "1 prefix", "198.51.100.7/32\n  Communities added: 64500:200")
  with_files(
    Files("{acme_line}\nBirch | noc@birch.example | 198.51.100.0/24", baseline, later),
    () => {
      expect run_command("preview {inputs}") == CommandResult { stdout: acme + birch }
    },
  )
}

test "IPv6 has covering routes too, and a mail that failed keeps them" with scenarios {
  baseline = """
    2001:db8:a::/48 | 64500 64496 | 64500:100
    2001:db8:a:1::/64 | 64500 64496 | 64500:100
    """

  later = """
    192.0.2.66/32 | 64500 64496 | 65535:666
    2001:db8:a::/48 | 64500 64496 | 64500:100 64500:1:20
    2001:db8:a:1::/64 | 64500 64496 | 64500:100
    2001:db8:a:1::66/128 | 64500 64496 | 65535:666
    2001:db8:a:2::/64 | 64500 64496 | 65535:666
    """

  changes = """
    192.0.2.66/32
      Newly blackholed

    2001:db8:a::/48
      Communities added: 64500:1:20

    2001:db8:a:1::66/128
      Newly blackholed
      Covering route: 2001:db8:a:1::/64

    2001:db8:a:2::/64
      Newly blackholed
      Covering route: 2001:db8:a::/48
    """

  due = CommandResult { stdout: previewed("Acme", "4 prefixes, 3 newly blackholed", changes) }
  send = "{send_command()} --next-baseline baseline"
  with_files(Files("{acme_line} 2001:db8:a::/48", baseline, later), () => {
    expect run_command("preview {inputs}") == due
    set_peer("smtp", :down)
    expect run_command(send) == CommandResult {
      exit_code: 1,
      stdout: "not sent: Acme <noc@acme.example>: connection refused\n",
    }

    expect run_command("preview {inputs}") == due
  })
}

test "a covering route that's someone else's, or nobody's, isn't shown" with scenarios {
  wide = "192.0.2.0/24 | 64500 64496 |"
  later = "{wide}\n192.0.2.66/32 | 64500 64496 | 65535:666"
  summary = "1 prefix, 1 newly blackholed"
  birch = previewed("Birch", summary, "192.0.2.66/32\n  Newly blackholed")
  with_files(Files(sharers, wide, later), () => {
    expect run_command("preview {inputs}").stdout == previewed("Acme", summary, covered) + birch
    write_file("register", "Birch | noc@birch.example | 192.0.2.0/25\n")
    expect run_command("preview {inputs}").stdout == birch
  })
}
