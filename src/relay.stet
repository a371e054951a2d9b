// Hands one letter to an SMTP relay, over a connection of its own.
import codec
import error
import net
import settings
import smtp
import tasks
import tls { Tls }
import ./letter { Letter }

// RFC 5321, 4.5.3.2. To give up sooner on the last reply would leave more mails in doubt.
const reply_timeout = 5m
const last_reply_timeout = 10m

pub type Security = starttls | implicit | off

pub data Login { user: Text, password: settings.Secret }

// The relay is greeted with the sender's domain as this host's name, which has stricter rules.
pub type Sender = smtp.Address
  where smtp.Client.new(domain_of(it), it, [it], smtp.Options {}) is not none

fn domain_of(address: smtp.Address) -> Str {
  address.as_str().cut_last('@').1 else panic("an address has a domain")
}

pub data Relay {
  peer: settings.Peer,
  security: Security,
  trust: tls.TrustStore?,  // With none, the system's root certificates are used.
  login: Login?,
  sender: Sender,
}

pub type Outcome =
  | sent
  | not_sent(LogLine)
  | relay_unusable(LogLine)  // It wasn't sent, and no other mail would be.
  | maybe_sent(LogLine)

// How far a send has got. A failure after `body_sent` may come after the relay took the mail.
type Session { client: smtp.Client, body_sent: Bool = false }

spec fn carries(mail: smtp.Mail, letter: Letter) -> Bool {
  mail.to.size == 1
    and mail.to[0].address == letter.address
    and mail.cc.is_empty()
    and mail.bcc.is_empty()
    and mail.subject == letter.subject
    and mail.text == letter.body
}

// Whether the relay's last word was a refusal. Any code below 400 may mean that it took the mail.
spec fn was_refused() -> Bool {
  last smtp.Client.read(client, _, _) returned :failed(:refused) and client.code >= 400
}

pub fn Relay.send(self, letter: Letter) -> Outcome {
  // No mail is given up on without trying the relay, so trying again could always help.
  claim smtp.Client.new never returned none
  claim net.connect called

  // The envelope and the headers name this letter's address, and no other.
  claim before smtp.Client.new(_, _, to, _) { to == [letter.address] }
  claim before smtp.Mail.write(mail, _, _, _) { carries(mail, letter) }

  // The relay is given that mail, at most once.
  claim before smtp.Client.write_data(client, data, _) {
    client.envelope_to() == [letter.address]
      and any smtp.Mail.write(_, _, _, message) returned _ { data == message }
  }

  claim smtp.Client.write_data.calls.size <= 1

  // It's `sent` exactly if the relay accepted it, which the SMTP client takes from a reply of 250
  // to 252.
  claim (result is :sent) == (smtp.Client.read returned :sent)

  // It's in doubt exactly if the relay was given it, and then neither accepted nor refused it.
  claim (result is :maybe_sent(_))
    == (smtp.Client.write_data called and result is not :sent and not was_refused())

  message = write_message(@sender, letter)
  options = smtp.Options {
    start_tls: if @security is :starttls { :required } else { :never },
    implicit_tls: @security is :implicit,
    sign_in: if @login is none { :never } else { :password },
    size: message.size,
  }

  client = smtp.Client.new(domain_of(@sender), @sender, [letter.address], options)
    else panic("a Sender's domain is a host name")

  var session = Session { client }
  session.run(self, message) catch e {
    return match e {
      smtp.Failure(failure) => session.outcome(
        explain(failure, session.client),
        is_refusal: failure is :refused and session.client.code >= 400,
      )
      error.Error(broken) => session.outcome("{broken.reason}", is_refusal: false)
    }
  }

  :sent
}

fn write_message(sender: smtp.Address, letter: Letter) -> Text {
  mail = smtp.Mail {
    sender: smtp.Mailbox { name: "", address: sender },
    to: [smtp.Mailbox { name: letter.customer, address: letter.address }],
    subject: letter.subject,
    text: letter.body,
    headers: [smtp.Header { name: "Auto-Submitted", value: "auto-generated" }],
  }

  var message = ""
  mail.write(Clock.now(), codec.hex(Random.bytes(16)), edit message) catch _ {
    panic("the register refuses a name that can't go in a header")
  }

  message
}

// Returns only if the relay accepted the message.
fn Session.run(edit self, relay: Relay, message: Str) {
  proved require not @body_sent
  claim before smtp.Client.write_data(client, data, _) {
    client.envelope_to() == (old @client).envelope_to() and data == message
  }

  claim smtp.Client.write_data.calls.size <= 1
  claim @body_sent == (smtp.Client.write_data called)
  claim succeeds == (smtp.Client.read returned :sent)
  claim if succeeds { @body_sent }
  claim if @body_sent {
    was_refused() == (fails smtp.Failure.refused and @client.code >= 400)
  }

  connection = net.connect(relay.peer.host, relay.peer.port)
  if relay.security is :implicit { secure(connection, relay) }

  var out = List<u8>()
  send_envelope(edit @client, connection, relay, edit out)
  if not @client.write_data(message, edit out) { panic("the client asked for the body") }
  @body_sent = true

  var step = @client.end_data(edit out)
  while step is :need_input {
    invariant (step is :sent) == (smtp.Client.read returned :sent)
    invariant was_refused() == (step is :failed(:refused) and @client.code >= 400)

    step = exchange(edit @client, connection, edit out, last_reply_timeout)
  }

  match step {
    // This is only QUIT. The relay has the mail either way.
    :sent => connection.add(out) catch _ {}
    :failed(failure) => fail failure
    else => panic("the reply to the message is the last, and it's about one recipient")
  }
}

// Greets the relay, logs in and names the recipient. Returns once the relay is ready for the body.
fn send_envelope(edit client: smtp.Client, connection: net.Conn, relay: Relay, edit out: List<u8>) {
  claim client.envelope_to() == (old client).envelope_to()
  claim if succeeds { smtp.Client.read never returned :sent and not was_refused() }
  claim if fails { smtp.Client.read never returned :sent }

  var step = smtp.Step.need_input
  loop {
    step = match step {
      :need_input => exchange(edit client, connection, edit out, reply_timeout)
      :start_tls => {
        secure(connection, relay)
        client.confirm_tls(edit out)
      }
      :sign_in => {
        login = relay.login else panic("the client signs in only if there's a login")
        client.sign_in(login.user, login.password.expose(), edit out)
      }
      :send_body => return
      :sent | :partly_sent => panic("the relay hasn't been given the message yet")
      :failed(failure) => fail failure
    }
  }
}

// Sends what the client has written, and gives it the next bytes from the relay.
fn exchange(
  edit client: smtp.Client,
  connection: net.Conn,
  edit out: List<u8>,
  timeout: Duration,
) -> smtp.Step {
  connection.add(out)
  out.clear()
  reply = tasks.limit_waits(timeout, () => connection.next())
    else fail error.other("the relay closed the connection")
  client.read(reply, edit out)
}

fn secure(connection: net.Conn, relay: Relay) {
  handshake = Tls.connect(connection, relay.peer.host, [], relay.trust, none)
  if handshake is not :secured {
    fail error.other("TLS failed: {tls.describe_connect(handshake)}")
  }
}

fn Session.outcome(self, reason: LogLine, is_refusal: Bool) -> Outcome {
  if @body_sent and not is_refusal {
    :maybe_sent(reason)
  } else if @client.has_sent_mail_command {
    :not_sent(reason)
  } else {
    :relay_unusable(reason)
  }
}

fn explain(failure: smtp.Failure, client: smtp.Client) -> LogLine {
  match failure {
    // The reply's text is left out here, since it might echo the password.
    :refused if client.stage() is :sign_in => "the relay answered {client.code} to the login"
    :refused => "the relay answered {client.code} {client.last_reply_text}"
    :malformed => "the relay's reply isn't valid SMTP"
    :no_tls => "the relay doesn't offer STARTTLS"
    :no_auth_method => "the relay doesn't offer a login by password"
    :no_eight_bit | :no_utf8 | :wrong_state => panic("the client was misused")
  }
}
