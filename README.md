# Leave It for Next Dusk

A settlement game on a slowly turning planet, played over TCP with a plain line-by-line client.
