192.0.2.0/24 | 64500 64496 64496 64496 | 64500:100 64500:1:30
192.0.2.66/32 | 64500 64496 | 65535:666
2001:db8:a::/48 | 64500 64496 | 64500:100
198.51.100.0/24 | 64500 64497 | 64500:100 64500:200
# Cedar's change doesn't last, and the other half of its /24 is nobody's.
203.0.113.0/25 | 64500 64498 | 64500:90
203.0.113.128/25 | 64501 64499 64499 |
