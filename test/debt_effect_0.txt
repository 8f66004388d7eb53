Roster 1: examples/agreed.roster

           00       03       06       09       12       15       18       21
2027-10-25 zzzzzzzzzzzzzzzzzzz++tttWWWWWWWWWWWWWWWWWWWWWWWWttt---..............zzzz
2027-10-26 zzzzzzzzzzzzzzzzzzz++tttWWWWWWWWWWWWWWWWWWWWWWWWttt---..............zzzz
2027-10-27 zzzzzzzzzzzzzzzzzzzz.+++DDt....++tttWWWWWWWWWWWWWWWWWWWWWWWWttt---...zzz
2027-10-28 zzzzzzzzzzzzzzzzzzzzz+++DDt....++tttWWWWWWWWWWWWWWWWWWWWWWWWttt---...zzz
2027-10-29 zzzzzzzzzzzzzzzzzzzzz+++DDt..........................................zzz
2027-10-30 zzzzzzzzzzzzzzzzzzzzz........................................++tttWWWWWW
2027-10-31 WWWWWWWWWWWWWWWWWWWWWttt---zzzzzzzzzzzzz...................................
2027-11-01 zzzzzzzzzzzzzzzzzzzzzzz................................................z
2027-11-02 zzzzzzzzzzzzzzzzzzzzzzz................................................z
z asleep  . free  + getting ready  - winding down  D duty  t travel  W work  C call-out

Low alertness  2027-10-30 23:58  8h47, with 7h02 at work and 0h45 traveling
Work                  Length  Slept in 24h  in 48h    Debt  Lowest alertness  Awake by home
2027-10-25 08:00        8h00          7h34   15h43    0h00              0.65          10h10
2027-10-26 08:00        8h00          7h57   15h31    0h00              0.66          10h10
2027-10-27 12:00        8h00          8h17   16h14    0h00              0.50          13h49
2027-10-28 12:00        8h00          8h10   16h27    0h00              0.50          13h44
2027-10-30 22:00        9h00          8h10   16h20    0h00              0.15          24h40

Roster 2: examples/disputed.roster

           00       03       06       09       12       15       18       21
2027-10-25 zzzzzzzzzzzzzzzzzzzzz................++tttWWWWWWWWWWWWWWWWWWWWWWWWttt---
2027-10-26 zzzzzzzzzzzzz++tttWWWWWWWWWWWWWWWWWWWWWWWWttt---................zzzzzzzz
2027-10-27 zzzzzzzzzzzzzzzzzz...+++DDt..........++tttWWWWWWWWWWWWWWWWWWWWWWWWttt---
2027-10-28 zzzzzzzzzzzzz++tttWWWWWWWWWWWWWWWWWWWWWWWWttt---...............zzzzzzzzz
2027-10-29 zzC-zzzzttCCCCtt-zzzz+++DDt......zzz....................................
2027-10-30 zzzzzzzzzzzzzzzzzzzzzz.......................................++tttWWWWWW
2027-10-31 WWWWWWWWWWWWWWWWWWWWWttt---zzzzzzzzzzzzz...................................
2027-11-01 .zzzzzzzzzzzzzzzzzzzzzzz................................................
2027-11-02 zzzzzzzzzzzzzzzzzzzzzzzz................................................
z asleep  . free  + getting ready  - winding down  D duty  t travel  W work  C call-out

Quick return   2027-10-25 22:00  8h00 between shifts, with 1h30 of travel and 4h50 of sleep
Quick return   2027-10-27 22:00  8h00 between shifts, with 1h30 of travel and 4h50 of sleep
Cut by a call  2027-10-28 14:00  10h40 off, with 0h45 of travel and 3h52 of sleep
Cut by a call  2027-10-29 00:50  2h40 off, with 0h35 of travel and 1h35 of sleep
Clash          2027-10-28 08:00  line 18 loses 0h45, and 0h15 of its travel
Low alertness  2027-10-26 04:35  0h02, with 0h00 at work and 0h00 traveling
Low alertness  2027-10-27 23:31  0h14, with 0h00 at work and 0h00 traveling
Low alertness  2027-10-28 04:35  0h02, with 0h00 at work and 0h00 traveling
Low alertness  2027-10-29 00:40  0h05, with 0h05 at work and 0h00 traveling
Low alertness  2027-10-29 02:45  0h01, with 0h00 at work and 0h00 traveling
Low alertness  2027-10-31 00:19  8h26, with 6h41 at work and 0h45 traveling
Work                  Length  Slept in 24h  in 48h    Debt  Lowest alertness  Awake by home
2027-10-25 14:00        8h00          8h09   16h18    0h00              0.40          15h35
2027-10-26 06:00        8h00          6h00   14h09    1h06              0.58          10h10
2027-10-27 14:00        8h00          9h17   14h07    1h08              0.37          16h27
2027-10-28 06:00        8h00          5h08   14h07    3h17              0.58          10h10
2027-10-29 00:40        0h10          7h47   14h20    2h14              0.24           0h10
2027-10-29 03:30        1h00          6h32   13h05    3h29              0.56           2h20
2027-10-30 22:00        9h00          7h48   15h15    4h18              0.15          24h09

Roster                             1         2
Sleep                          68h37     63h46
Work and call-outs             41h00     42h10
Travel                          8h15      9h10
Duties                          2h15      1h30
Longest continuous rest       64h15+    64h15+
Returns in under 11 hours          0         2
Short gaps around calls            0         2
Lost to clashes                 0h00      1h00
Low alertness                   8h47      8h50
  at work                       7h02      6h46
  while traveling               0h45      0h45
Most debt brought to work       0h00      4h18
Work begun on short sleep          0         0
Lowest alertness at work        0.15      0.15
Longest awake by home          24h40     24h09
+ cut by the period, so it may be longer

This is a model of an imagined worker, and says nothing about any real person.
