# NAME | ADDRESS | BLOCKS
Acme Corp | noc@acme.example | 192.0.2.0/24 2001:db8:a::/48
Birch Net | peering@birch.example | 198.51.100.0/24
Cedar Labs | ops@cedar.example | 203.0.113.0/25
