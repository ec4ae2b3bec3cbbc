# Mei, the crane stylist. Times are in frames, and distances in steps.
# A negative push pulls the opponent in. Reach is 3 if it's left out.
#
# name     windup  recovery  stun  push  reach
jab           4        7      14     1     2
cross         6        9      18     1
elbow         5       10      15     0     1
knee          7       12      22     1     2
sweep         8       16      20     2     4
hook_pull     9       11      15    -2     4
palm         10       18      21     4
crane_kick   14       22      30     3     5

# A move, the moves that it cancels into, the delay, and perhaps once.
cross >> palm sweep  3
palm  >> crane_kick  4  once
