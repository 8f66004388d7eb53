// Checks a roster's settings against each other, and compares them with the other rosters'.
#pragma once
#include "roster_file.h"

// What a roster's settings give by themselves, with no commitments and no adaptation.
typedef struct {
  int64_t mid_sleep;  // The time of day at the middle of the longest whole sleep, or -1 if there's none.
  int64_t most_debt;
} DaysOff;

// Runs the model on two days off, after a lead-in of their own. Of the roster, only its settings count.
DaysOff simulate_days_off(const Roster *roster);

// Prints a `Check setting` line for each setting that those days show to be at fault.
void print_setting_warnings(const shiftsleep_Settings *settings, DaysOff days_off);

// Prints a row for each setting that isn't the same in all `count` of these.
void print_differing_settings(const shiftsleep_Settings *settings, int count);
