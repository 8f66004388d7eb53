// Reads a roster from a text file, whose format README.md describes.
#pragma once
#include "shiftsleep.h"

// Every setting, and the kind of number that it is. Reading and comparing both go by this list, so
// nothing can be set that a comparison would hide.
#define EACH_SETTING(DO)         \
  DO(lead_in, whole)             \
  DO(starting_pressure, real)    \
  DO(pressure_rise, real)        \
  DO(pressure_fall, real)        \
  DO(fall_asleep_at, real)       \
  DO(wake_at, real)              \
  DO(resume_at, real)            \
  DO(resume_within, whole)       \
  DO(grogginess, real)           \
  DO(grogginess_fade, real)      \
  DO(low_alertness_below, real)  \
  DO(rhythm_strength, real)      \
  DO(low_point, whole)           \
  DO(usual_mid_sleep, whole)     \
  DO(adaptation_percent, whole)  \
  DO(sleep_memory, whole)        \
  DO(max_delay_per_day, whole)   \
  DO(max_advance_per_day, whole) \
  DO(sleep_need, whole)          \
  DO(debt_days, whole)           \
  DO(debt_effect, real)          \
  DO(nap_length, whole)

typedef struct {
  const char *path;
  shiftsleep_TimeZone zone;
  shiftsleep_Settings settings;
  int64_t start, end;
  shiftsleep_Commitment *commitments;
  long *lines;  // The line that each commitment is on.
  size_t count;
} Roster;

// Ends the program if the file can't be read or has a mistake.
Roster read_roster(const char *path);

void free_roster(Roster *roster);

// Prints a message about a file, and about a line if that isn't 0, and ends the program.
_Noreturn void refuse(const char *path, long line, const char *message);
