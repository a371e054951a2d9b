// Checks the options of `send`, and makes the relay that they describe, with its login.
import settings
import smtp
import tls { Tls }
import ./failure { BadInput }
import ./options { Sending }
import ./relay { Login, Relay, Sender }

pub fn configure_relay(sending: Sending) -> Relay {
  address = smtp.Address.parse(sending.from)
    else fail BadInput { message: "--from isn't a mail address" }
  sender = Sender.of(address)
    else fail BadInput { message: "--from has a domain that isn't a valid host name" }
  Relay {
    peer: sending.relay,
    security: sending.tls,
    trust: sending.ca.map(file => load_trust(file.path())),
    login: sending.user.map(user => read_login(user)),
    sender,
  }
}

fn load_trust(path: Path) -> tls.TrustStore {
  match Tls.load_trust(path) {
    :ok(trust) => trust
    :refused(reason) => fail BadInput { message: "--ca can't be loaded: {reason}" }
    else => fail BadInput { message: "--ca couldn't be read in time" }
  }
}

fn read_login(user: Str) -> Login {
  password = settings.secret("SMTP_PASSWORD")
    else fail BadInput { message: "--user needs a password in SMTP_PASSWORD" }
  Login { user, password }
}
