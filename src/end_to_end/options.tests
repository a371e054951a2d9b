// Which options are refused: a repeated one, a bad sender, and a login that can't work.
import server/scenarios { CommandResult, mail_relay_address, run_command, write_file }
import ./helpers {
  Files, inputs, message, no_changes, refusal_of, send_command, with_example, with_files,
}
import ./samples { acme_line, birch_line, new_routes, old_routes }

table Piece | text: Str {
  word      | "mail"
  number    | "7"
  dot       | "."
  hyphen    | "-"
  low_line  | "_"
  plus      | "+"
  literal   | "[192.0.2.1]"
}

type Pieces = List<Piece> where it.size <= 4

test "a second register doesn't silently replace the first" with scenarios {
  send = "{send_command()} --next-baseline baseline"
  with_files(Files(acme_line, old_routes, new_routes), () => {
    write_file("west", "{birch_line}\n")
    expect refusal_of("{each(send, "preview {inputs}")} --register west")
      .contains("--register was given twice")
  })
}

test "no option but --blackhole and --only may be repeated, even with its value" with scenarios {
  shared = "{inputs} --next-baseline next"
  sending = "--from routing@provider.example --relay {mail_relay_address("smtp")} --tls starttls"
    + " --ca ca --user ann"
  with_example(() => {
    for option in "{shared} {sending}".words().list().chunks(2) {
      for again in [option.join(" "), option.join("=")] {
        expect refusal_of("send {shared} {sending} {again}").contains("{option[0]} was given twice")
      }
    }

    for option in shared.words().list().chunks(2) {
      for command in ["preview", "send {sending}"] {
        expect refusal_of("{option.join(" ")} {command} {shared}")
          .contains("{option[0]} was given twice")
      }
    }

    lists = "--blackhole 1:1 --only 'Acme Corp'"
    once = run_command("preview {inputs} {lists}")
    expect once.exit_code == 0 and run_command("{lists} preview {inputs} {lists} {lists}") == once
  })
}

test "a bad sender, or a login that can't work, is refused" with scenarios {
  send = send_command()
  with_example(() => {
    expect refusal_of("send {inputs} --from routing --relay localhost:25")
      == message("--from isn't a mail address")
    expect refusal_of("{send} --user ann") == message("--user needs a password in SMTP_PASSWORD")
    expect refusal_of("{send} --user ann --tls off").contains("--user and --ca need TLS")
  })
}

test "a sender that no mail could be sent from is refused, even if none is due" with scenarios {
  send = "{send_command(from: "routing@my_provider.example")} --next-baseline next"
  with_files(Files(acme_line, old_routes, each(old_routes, new_routes)), () => {
    expect refusal_of(send) == message("--from has a domain that isn't a valid host name")
  })
}

test "a sender is refused at once, or else a working relay gets its mail" (
  local: Pieces,
  domain: Pieces,
) with scenarios {
  (name, host) = (local.map(piece => piece.text).join(""), domain.map(piece => piece.text).join(""))
  from = each("{name}@{host}", "a{name}@a.example", "a@a{host}a.example")
  send = "{send_command(from)} --next-baseline next"
  with_files(Files(acme_line, old_routes, new_routes), () => {
    result = run_command(send)
    for dump in ["first", "second"] { write_file(dump, "{old_routes}\n") }
    if result.exit_code == 2 {
      expect result.stderr.contains("--from") and refusal_of(send) == result.stderr
    } else {
      expect result == CommandResult { stdout: "sent: Acme <noc@acme.example>\n" }
      expect run_command(send) == no_changes
    }
  })
}

test "an unusual sender that can work isn't refused" with scenarios {
  longest = "{"a".repeat(63)}.@{"b".repeat(63)}.{"c".repeat(63)}.{"d".repeat(61)}"
  from = each("no_reply@localhost", "a@[192.0.2.1]", "a@[IPv6:2001:db8::1]", longest)
  send = "{send_command(from)} --next-baseline next"
  with_example(() => { expect run_command(send).exit_code == 0 })
}
