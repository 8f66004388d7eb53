// Writes a figure or a time as the text that the caller prints.
#pragma once
#include "roster_file.h"

typedef struct { char text[32]; } Label;

Label whole_number(size_t number);

// As in 8h05.
Label length(int64_t minutes);

// Gives ? for a length that's unknown.
Label length_if_known(shiftsleep_IntOrNone minutes);

// Adds a mark, such as + or ?, to the end.
Label marked(Label label, const char *mark);

// Rounds down to hundredths.
Label rounded_down(double alertness);

// Uses enough digits to read back as the same number, so different ones never look alike.
Label exact(double number);

// As in 2027-10-31 01:30a. A time that the clocks show only once ends in a space.
Label date_and_time(const Roster *roster, int64_t minute);
