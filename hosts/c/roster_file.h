// Reads a roster from a text file, whose format README.md describes.
#pragma once
#include "shiftsleep.h"

// Every setting, with the kind of number that it is and its range. Reading and comparing both go by this
// list, so nothing can be set that a comparison would hide.
#define EACH_SETTING(DO)                      \
  DO(lead_in, whole, minutes)                 \
  DO(starting_pressure, real, level)          \
  DO(pressure_rise, real, hours)              \
  DO(pressure_fall, real, hours)              \
  DO(fall_asleep_at, real, level)             \
  DO(wake_at, real, level)                    \
  DO(resume_at, real, level)                  \
  DO(resume_within, whole, minutes)           \
  DO(grogginess, real, level)                 \
  DO(grogginess_fade, real, hours)            \
  DO(low_alertness_below, real, level)        \
  DO(rhythm_strength, real, level)            \
  DO(low_point, whole, day_minutes)           \
  DO(usual_mid_sleep, whole, day_minutes)     \
  DO(adaptation_percent, whole, percent)      \
  DO(sleep_memory, whole, minutes)            \
  DO(max_delay_per_day, whole, day_minutes)   \
  DO(max_advance_per_day, whole, day_minutes) \
  DO(sleep_need, whole, day_minutes)          \
  DO(debt_days, whole, debt_days)             \
  DO(debt_effect, real, level)                \
  DO(nap_length, whole, nap_minutes)

typedef struct {
  const char *path;
  shiftsleep_TimeZone zone;
  shiftsleep_Settings settings;
  int64_t start, end;
  shiftsleep_Commitment *commitments;
  long *lines;  // The line that each commitment is on.
  size_t count;
} Roster;

// Ends the program if the file can't be read or has a mistake.
Roster read_roster(const char *path);

void free_roster(Roster *roster);

// Prints a message about a file, and about a line if that isn't 0, and ends the program.
_Noreturn void refuse(const char *path, long line, const char *message);
