# PREFIX | PATH | COMMUNITIES
192.0.2.0/24 | 64500 64496 | 64500:100 64500:1:20
2001:db8:a::/48 | 64500 64496 | 64500:100
198.51.100.0/24 | 64500 64497 64497 | 64500:100
203.0.113.0/25 | 64500 64498 | 64500:100
203.0.113.128/25 | 64501 64499 |
