// What `send` delivers and prints, with a relay that works and one that doesn't.
import server/scenarios {
  CommandResult, checkpoint, run_command, set_certificate_problem, set_peer,
}
import ./helpers {
  Files, bodies_sent, inputs, introduction, killed, message, previewed, refusal_of, send_command,
  with_example, with_files,
}
import ./samples { covered, customers, sharers }

test "each customer with changes gets one mail, about their own prefixes" with scenarios {
  send = send_command()
  with_example(() => {
    since = checkpoint()
    expect run_command(send) == CommandResult {
      stdout: "sent: Acme Corp <noc@acme.example>\nsent: Birch Net <peering@birch.example>\n",
    }

    expect since.outgoing_calls("MAIL").size == 2
    expect since.outgoing_calls("MAIL noc@acme.example")[0].body.replace("\r", "").contains(covered)

    birch = since.outgoing_calls("MAIL peering@birch.example")[0]
    expect birch.header("subject") == "Route changes for Birch Net: 1 prefix"
    expect birch.body.replace("\r", "")
      == "Hello Birch Net,\n\n{introduction}\n\n198.51.100.0/24\n  Prepends changed from 1 to 0\n"
  })
}

test "--only mails just the named customers, and only if they have changes" with scenarios {
  send = send_command()
  with_example(() => {
    expect refusal_of("{send} --only 'Birch Net' --only Acme")
      == message("--only names Acme, who isn't in the register")

    since = checkpoint()
    expect run_command("{send} --only 'Birch Net' --only 'Cedar Labs'")
      == CommandResult { stdout: "sent: Birch Net <peering@birch.example>\n" }
    expect since.outgoing_calls("MAIL").size == 1
  })
}

test "a relay that's down or can't be trusted is tried only once" with scenarios {
  send = send_command()
  with_example(() => {
    since = checkpoint()
    if each(true, false) {
      set_peer("smtp", :down)
    } else {
      set_certificate_problem("smtp", :wrong_host)
    }

    result = run_command(send)
    expect result.exit_code == 1
    expect result.stdout.starts_with("not sent: Acme Corp <noc@acme.example>: ")
    expect result.stdout.ends_with("\nnot sent: Birch Net <peering@birch.example>: not tried\n")
    expect since.outgoing_calls("MAIL").is_empty()
  })
}

test "a shared blackhole is due to both, and the second isn't tried if the relay is down"
    with scenarios {
  baseline = "192.0.2.0/24 | 64500 64496 | 64500:100"
  summary = "1 prefix, 1 newly blackholed"
  due = previewed("Acme", summary, covered)
    + previewed("Birch", summary, "192.0.2.66/32\n  Newly blackholed")
  send = send_command()
  with_files(
    Files(sharers, baseline, "{baseline}\n192.0.2.66/32 | 64500 64496 | 65535:666"),
    () => {
      expect run_command("preview {inputs}") == CommandResult { stdout: due }
      set_peer("smtp", :down)
      expect run_command("{send} --tls off") == CommandResult {
        exit_code: 1,
        stdout: "not sent: Acme <noc@acme.example>: connection refused\n"
          + "not sent: Birch <noc@birch.example>: not tried\n",
      }
    },
  )
}

test "a relay that takes a mail and never answers leaves it in doubt" with scenarios {
  send = send_command()
  with_example(() => {
    since = checkpoint()
    set_peer("smtp", each(scenarios.PeerResponse.stall, :drop))
    result = run_command(send)
    expect result.exit_code == 1
    expect result.stdout.lines().map(line => line.cut(':').0) == ["maybe sent", "maybe sent"]
    expect since.outgoing_calls("MAIL").size == 2
  })
}

test "whatever fails, a customer gets their whole mail or none, as the output says" with scenarios {
  send = send_command()
  with_example(() => {
    good_run = checkpoint()
    expect run_command(send).exit_code == 0
    whole_mails = customers.map(((_, address)) => bodies_sent(good_run, address))

    since = checkpoint()
    result = simulate(() => run_command(send))
    for at, (name, address) in customers {
      got = bodies_sent(since, address)
      line = result.stdout.lines().first_where(line => line.contains(": {name} <{address}>"))
      match (line else "").cut(':').0 {
        "sent" => expect got == whole_mails[at]
        "not sent" => expect got.is_empty() and result.exit_code != 0
        "maybe sent" => expect (got.is_empty() or got == whole_mails[at]) and result.exit_code != 0
        else => {
          // Only the mail after the last line can have gone without a record.
          is_next = at == result.stdout.lines().size and result.exit_code != 2
          expect got.is_empty() or (is_next and got == whole_mails[at])
          expect result.exit_code == 2 or result.exit_code == 3 or killed.has(result.exit_code)
        }
      }
    }
  })
}
