// These tests send one letter to a scripted relay, on a simulated network.
import fake_net
import test_peers { PeerEvent, Step, with_peers }
import ./register

with fake_net

// The points at which a relay speaks.
table Turn  | usual_reply: Str {
  greeting  | "220 relay.example"
  hello     | "250 relay.example"
  sender    | "250 ok"
  recipient | "250 ok"
  data      | "354 go on"
  message   | "250 queued"
  quit      | "221 bye"
}

// What a relay may do in place of its usual reply.
type Trouble = reply(Text) | unfinished_reply(Text) | hang_up | reset | silence

// It's well behaved except at one turn. Even after that, it agrees to whatever it's asked, so a
// client that carried on past a refusal would get its message through.
type ScriptedRelay {
  trouble: (Turn, Trouble)? = none,
  offers_pipelining: Bool = false,
  is_reading_message: Bool = false,
  recipients: List<Text> = [],
  messages: List<Text> = [],
}

fn ScriptedRelay.answer(edit self, turn: Turn) -> List<Step> {
  if @trouble is some((troubled, trouble)) and troubled == turn {
    return match trouble {
      :reply(line) => [test_peers.send(1, "{line}\r\n")]
      :unfinished_reply(text) => [test_peers.send(1, text), Step { action: :close }]
      :hang_up => [Step { after_ms: 1, action: :close }]
      :reset => [Step { after_ms: 1, action: :reset }]
      :silence => []
    }
  }

  @is_reading_message = turn is :data
  if turn is :hello and @offers_pipelining {
    return [test_peers.send(1, "250-relay.example\r\n250 PIPELINING\r\n")]
  }

  [test_peers.send(1, "{turn.usual_reply}\r\n")]
}

fn ScriptedRelay.hear(edit self, event: PeerEvent, edit received: List<u8>) -> List<Step> {
  if event.kind is :opened { return @answer(:greeting) }

  var steps = List<Step>()
  loop {
    ending = if @is_reading_message { "\r\n.\r\n" } else { "\r\n" }
    text = (test_peers.read_until(edit received, ending) else return steps).utf8_lossy()
    turn: Turn = if @is_reading_message {
      @is_reading_message = false
      @messages.push(text)
      :message
    } else {
      match text.first_bytes(4) {
        "EHLO" | "HELO" => :hello
        "MAIL" => :sender
        "RCPT" => {
          @recipients.push(text)
          :recipient
        }
        "DATA" => :data
        else => :quit
      }
    }

    steps.append(@answer(turn))
  }
}

fn address_of(text: Str) -> smtp.Address {
  smtp.Address.parse(text) else panic("that's an address")
}

fn ScriptedRelay.try_letter(edit self) -> Outcome {
  relay = Relay {
    peer: settings.parse_peer("127.0.0.1:25") else panic("that's a peer"),
    security: :off,
    trust: none,
    login: none,
    sender: address_of("routing@provider.example"),
  }

  letter = Letter {
    customer: "Acme",
    address: address_of("noc@acme.example"),
    subject: "Changes",
    body: "Hello\n",
  }

  run = with_peers(
    1h,
    [test_peers.Server { port: 25 }],
    [],
    (event, received) => @hear(event, edit received),
    () => relay.send(letter),
  )
  run.result else panic("sending never gave up")
}

fn any_trouble() -> Trouble {
  each(
    Trouble.reply("421 closing"),
    :reply("451 try later"),
    :reply("550-no\r\n550 never"),
    :reply("299 odd"),
    :reply("what?"),
    :unfinished_reply("25"),
    :unfinished_reply("250-ok\r\n"),
    :hang_up,
    :reset,
    :silence,
  )
}

test "a letter is sent once, to one recipient, whatever becomes of QUIT" {
  var relay = ScriptedRelay {
    trouble: (:quit, any_trouble()),
    offers_pipelining: each(false, true),
  }

  expect relay.try_letter() is :sent
  expect relay.recipients == ["RCPT TO:<noc@acme.example>"]
  expect relay.messages.size == 1 and relay.messages[0].ends_with("\r\n\r\nHello")
}

test "trouble before MAIL makes the relay unusable" {
  var relay = ScriptedRelay { trouble: (each(Turn.greeting, :hello), any_trouble()) }
  expect relay.try_letter() is :relay_unusable(_)
  expect relay.recipients.is_empty() and relay.messages.is_empty()
}

test "after trouble at MAIL, RCPT or DATA, the relay never gets the letter" {
  var relay = ScriptedRelay {
    trouble: (each(Turn.sender, :recipient, :data), any_trouble()),
    offers_pipelining: each(false, true),
  }

  expect relay.try_letter() is :not_sent(_)
  expect relay.messages.is_empty()
}

test "the reply to the message accepts it, refuses it or leaves it in doubt, by its code" {
  code = each(100..700)
  var relay = ScriptedRelay { trouble: (:message, :reply("{code} hm")) }
  outcome = relay.try_letter()
  expect relay.messages.size == 1
  match code {
    250..=252 => expect outcome is :sent
    400..=599 => expect outcome is :not_sent(_)
    else => expect outcome is :maybe_sent(_)
  }
}

test "without a whole reply to the message, it's in doubt" {
  trouble = each(
    Trouble.reply("what?"),
    :unfinished_reply("250 queued"),
    :unfinished_reply("250-queued\r\n"),
    :unfinished_reply("554-no\r\n"),
    :reply("250-queued\r\n554 no"),
    :hang_up,
    :reset,
    :silence,
  )
  var relay = ScriptedRelay { trouble: (:message, trouble) }
  expect relay.try_letter() is :maybe_sent(_)
  expect relay.messages.size == 1
}

test "a relay that accepts the message and then says that it's closing has still accepted it" {
  var relay = ScriptedRelay { trouble: (:message, :reply("250 queued\r\n421 closing")) }
  expect relay.try_letter() is :sent
}

test "whatever the network does, the outcome is true" {
  var relay = ScriptedRelay { offers_pipelining: each(false, true) }
  match simulate(() => relay.try_letter()) {
    :sent => expect relay.messages.size == 1
    :maybe_sent(_) => expect relay.messages.size <= 1
    :not_sent(_) | :relay_unusable(_) => expect relay.messages.is_empty()
  }
}

// A name that couldn't be written would stop a run after some of its mails had gone.
fn check_name(name: Str) {
  entry = register.parse_entry("{name} | noc@acme.example |") catch _ { return }
  message = write_message(address_of("routing@provider.example"), Letter {
    customer: entry.customer,
    address: entry.mail_address,
    subject: "For {entry.customer}",
    body: "Hello {entry.customer},\n",
  })

  expect message.is_ascii() and message.lines().all(line => line.size <= 998)
}

test "any name that the register accepts can go in a mail" (name: Text) { check_name(name) }

test "so can a very long name" { check_name(each("x", "é", "x ", `"`, "=?").repeat(2_000)) }
