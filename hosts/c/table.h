// Sets the rosters' figures side by side.
#pragma once
#include "gaps.h"
#include "label.h"

enum { ROWS = 15 };

// A figure is kept as text, since it may be a length, a count or an alertness, and may be unknown or missing.
typedef struct {
  const char *name;
  Label figure;
} Row;

// One roster's part of the table. It outlives the report that it's taken from.
typedef struct {
  Row rows[ROWS];
  bool has_cut_spell;  // The note under the table explains a spell's + too.
} Column;

Column column_of(const Roster *roster, const shiftsleep_Report *report, const Gaps *gaps);

// Prints the columns, and a note on each mark that they have.
void print_table(const Column *columns, int count);
