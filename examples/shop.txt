# Three customers' orders. A ! marks a message that crashes whoever handles it.
workers w1 w2 w3
batch 4
blame 2

group alice a1 a2 a3! a4 a5
group bob   b1 b2 b3 b4 b5 b6
group carol c1! c2 c3

at 200ms cut w2 for 4s
at 10s   crash broker for 2s
at 15s   drop 30% broker for 10s
at 1m    release carol c1
