// Reads a roster from a text file, whose format README.md describes.
#pragma once
#include "shiftsleep.h"

typedef struct {
  const char *path;
  shiftsleep_TimeZone zone;
  shiftsleep_Settings settings;
  int64_t start, end;
  shiftsleep_Commitment *commitments;
  long *lines;  // The line that each commitment is on.
  size_t count;
} Roster;

// Ends the program if the file can't be read or has a mistake.
Roster read_roster(const char *path);

void free_roster(Roster *roster);

// Prints a message about a file, and about a line if that isn't 0, and ends the program.
_Noreturn void refuse(const char *path, long line, const char *message);
