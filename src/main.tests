// These tests run the real main on a simulated machine.
import server/scenarios {
  CommandResult, checkpoint, run_command, set_certificate_problem, set_peer, write_file,
}
import ./end_to_end/helpers {
  bodies_sent, inputs, introduction, is_empty, killed, message, refusal_of, send_command,
  with_example,
}
import ./end_to_end/samples { covered, customers }

test "the example's preview" with scenarios {
  expected = """
    To: Acme Corp <noc@acme.example>
    Subject: Route changes for Acme Corp: 2 prefixes, 1 newly blackholed

    Hello Acme Corp,

    {introduction}

    192.0.2.0/24
      Prepends changed from 0 to 2
      Communities added: 64500:1:30
      Communities removed: 64500:1:20

    192.0.2.66/32
      Newly blackholed
      Covering route: 192.0.2.0/24

    To: Birch Net <peering@birch.example>
    Subject: Route changes for Birch Net: 1 prefix

    Hello Birch Net,

    {introduction}

    198.51.100.0/24
      Prepends changed from 1 to 0


    """
  with_example(() => {
    expect run_command("preview {inputs}") == CommandResult { stdout: expected }
  })
}

test "the provider's own community marks a blackhole only if it's named" with scenarios {
  with_example(() => {
    for name in ["first", "second"] { write_file(name, "192.0.2.1/32 | 64496 | 64500:0:666\n") }
    expect run_command("preview {inputs}").stdout == ""
    expect run_command("preview {inputs} --blackhole 1:1 --blackhole 64500:0:666").stdout
      .contains("192.0.2.1/32\n  Newly blackholed\n")
  })
}

test "whichever read or write fails, a preview is complete or says that it failed" with scenarios {
  with_example(() => {
    whole = run_command("preview {inputs}")
    result = simulate(() => run_command("preview {inputs}"))
    match result.exit_code {
      2 => expect result.stdout == ""
      3 => expect whole.stdout.starts_with(result.stdout) and result.stderr.contains("incomplete")
      code if killed.has(code) => expect whole.stdout.starts_with(result.stdout)
      else => expect result == whole
    }
  })
}

test "each customer with changes gets one mail, about their own prefixes" with scenarios {
  send = send_command()
  with_example(() => {
    since = checkpoint()
    expect run_command(send) == CommandResult {
      stdout: "sent: Acme Corp <noc@acme.example>\nsent: Birch Net <peering@birch.example>\n",
    }

    expect since.outgoing_calls("MAIL").size == 2
    expect since.outgoing_calls("MAIL noc@acme.example")[0].body.replace("\r", "").contains(covered)

    birch = since.outgoing_calls("MAIL peering@birch.example")[0]
    expect birch.header("subject") == "Route changes for Birch Net: 1 prefix"
    expect birch.body.replace("\r", "")
      == "Hello Birch Net,\n\n{introduction}\n\n198.51.100.0/24\n  Prepends changed from 1 to 0\n"
  })
}

test "a relay that's down or can't be trusted is tried only once" with scenarios {
  send = send_command()
  with_example(() => {
    since = checkpoint()
    if each(true, false) {
      set_peer("smtp", :down)
    } else {
      set_certificate_problem("smtp", :wrong_host)
    }

    result = run_command(send)
    expect result.exit_code == 1
    expect result.stdout.starts_with("not sent: Acme Corp <noc@acme.example>: ")
    expect result.stdout.ends_with("\nnot sent: Birch Net <peering@birch.example>: not tried\n")
    expect since.outgoing_calls("MAIL").is_empty()
  })
}

test "a relay that takes a mail and never answers leaves it in doubt" with scenarios {
  send = send_command()
  with_example(() => {
    since = checkpoint()
    set_peer("smtp", each(scenarios.PeerResponse.stall, :drop))
    result = run_command(send)
    expect result.exit_code == 1
    expect result.stdout.lines().map(line => line.cut(':').0) == ["maybe sent", "maybe sent"]
    expect since.outgoing_calls("MAIL").size == 2
  })
}

test "--only mails just the named customers, and only if they have changes" with scenarios {
  send = send_command()
  with_example(() => {
    expect refusal_of("{send} --only 'Birch Net' --only Acme")
      == message("--only names Acme, who isn't in the register")

    since = checkpoint()
    expect run_command("{send} --only 'Birch Net' --only 'Cedar Labs'")
      == CommandResult { stdout: "sent: Birch Net <peering@birch.example>\n" }
    expect since.outgoing_calls("MAIL").size == 1
  })
}

test "whatever fails, a customer gets their whole mail or none, as the output says" with scenarios {
  send = send_command()
  with_example(() => {
    good_run = checkpoint()
    expect run_command(send).exit_code == 0
    whole_mails = customers.map(((_, address)) => bodies_sent(good_run, address))

    since = checkpoint()
    result = simulate(() => run_command(send))
    for at, (name, address) in customers {
      got = bodies_sent(since, address)
      line = result.stdout.lines().first_where(line => line.contains(": {name} <{address}>"))
      match (line else "").cut(':').0 {
        "sent" => expect got == whole_mails[at]
        "not sent" => expect got.is_empty() and result.exit_code != 0
        "maybe sent" => expect (got.is_empty() or got == whole_mails[at]) and result.exit_code != 0
        else => {
          // Only the mail after the last line can have gone without a record.
          is_next = at == result.stdout.lines().size and result.exit_code != 2
          expect got.is_empty() or (is_next and got == whole_mails[at])
          expect result.exit_code == 2 or result.exit_code == 3 or killed.has(result.exit_code)
        }
      }
    }
  })
}
