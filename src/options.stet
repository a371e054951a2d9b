// The command line. The comments on these types are the text of --help.
import cli
import settings
import ./community { Community }
import ./relay { Security }

// Tells each customer how the routes for their prefixes have changed. A change counts only if both
// later dumps differ from the baseline in the same way.
pub data Options {
  register: cli.File,  // the customers, as lines of NAME | ADDRESS | BLOCKS
  baseline: cli.File,  // the dump from the last report, as lines of PREFIX | PATH | COMMUNITIES
  first: cli.File,  // the first later dump
  second: cli.File,  // the second later dump
  blackhole: List<Community>,  // a community that marks a blackhole, besides 65535:666
  only: List<Text>,  // leave out the other customers, as when sending again after a failure
  next_baseline: cli.File?,  // after sending, write what each customer has been told to this file
  command: Command,
}

pub type Command =
  | preview        // print the mails, and send nothing
  | send(Sending)  // send the mails

pub data Sending {
  from: Text,                 // the sender's address
  relay: settings.Peer,       // the SMTP relay
  tls: Security = :starttls,  // how to secure the connection
  ca: cli.File?,              // a PEM file of certificates to trust, in place of the system's
  user: Text?,                // log in as this user, with the password in SMTP_PASSWORD
} where tls is not :off or (user is none and ca is none), "--user and --ca need TLS"

pub Sending is cli.Cli {
  from as "--from ADDRESS", relay as "--relay HOST:PORT", tls as "--tls", user as "--user NAME"
}

pub Options is cli.Cli {
  blackhole as "--blackhole COMMUNITY", only as "--only NAME", command as "COMMAND"
}
