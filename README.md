# Sleep Between the Shifts
A library for C that steps an imagined worker's sleep pressure and body clock through a roster.
