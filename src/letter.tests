import ./route { parse_prefix }

fn letter_to_acme(digest: Digest) -> Letter {
  compose("Acme", smtp.Address.parse("noc@acme.example") else panic("that's an address"), digest)
}

test "a letter lists prefixes and communities in numeric order" {
  var digest = Digest {}
  digest.changes[parse_prefix("2001:db8::/32")] = Set.of([Change.prepends(2, 0)])
  digest.changes[parse_prefix("10.10.0.0/16")] = Set.of([Change.removed(:standard(1, 1))])
  digest.changes[parse_prefix("10.9.0.0/16")] = Set.of([
    Change.removed(:large(1, 2, 3)),
    :added(:large(1, 0, 4294967295)),
    :added(:standard(65535, 666)),
    :added(:standard(9, 1)),
    :prepends(0, 3),
    :blackholed,
  ])

  letter = letter_to_acme(digest)
  expect letter.subject == "Route changes for Acme: 3 prefixes, 1 newly blackholed"
  expect letter.body == """
    Hello Acme,

    The routes that we carry for your prefixes have changed since our last
    report. Each change below was seen in both of our latest route dumps.

    10.9.0.0/16
      Newly blackholed
      Prepends changed from 0 to 3
      Communities added: 9:1 65535:666 1:0:4294967295
      Communities removed: 1:2:3

    10.10.0.0/16
      Communities removed: 1:1

    2001:db8::/32
      Prepends changed from 2 to 0

    """
}

test "the subject mentions blackholes only if there are some" {
  var digest = Digest {}
  digest.changes[parse_prefix("10.0.0.0/8")] = Set.of([Change.prepends(0, 1)])
  expect letter_to_acme(digest).subject == "Route changes for Acme: 1 prefix"
}
