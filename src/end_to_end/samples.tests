// Customers, routes and changes that the tests of several subjects use.

pub const customers = [("Acme Corp", "noc@acme.example"), ("Birch Net", "peering@birch.example")]

pub const covered = "192.0.2.66/32\n  Newly blackholed\n  Covering route: 192.0.2.0/24"

pub const acme_line = "Acme | noc@acme.example | 192.0.2.0/24"
pub const birch_line = "Birch | noc@birch.example | 198.51.100.0/24"

pub const sharers =
  "Acme | noc@acme.example | 192.0.2.0/24\nBirch | noc@birch.example | 192.0.2.0/25\n"

pub const old_routes =
  "192.0.2.0/24 | 64500 64496 | 64500:100\n198.51.100.0/24 | 64500 64497 | 64500:100"

pub const new_routes =
  "192.0.2.0/24 | 64500 64496 64496 | 64500:200\n198.51.100.0/24 | 64500 64497 64497 | 64500:200"

pub const acme_changes = """
  192.0.2.0/24
    Prepends changed from 0 to 1
    Communities added: 64500:200
    Communities removed: 64500:100
  """

pub const told_routes = """
  192.0.2.0/24 | 64496 | 64500:100
  198.51.100.0/24 | 64496 | 64500:100
  198.51.100.66/32 | 64496 | 65535:666

  """
