Roster 1: examples/agreed.roster

Roster 2: examples/disputed.roster

Roster                             1         2
Sleep                          68h37     63h46
Work and call-outs             41h00     42h10
Travel                          8h15      9h10
Duties                          2h15      1h30
Longest continuous rest        64h15     64h15
Returns in under 11 hours          0         4
Lost to clashes                 0h00      1h00
Low alertness                   8h47      8h50
  at work                       7h02      6h46
  while traveling               0h45      0h45

This is a model of an imagined worker, and says nothing about any real person.
