// Finds the short gaps between a roster's work. Which gaps matter is for this tool to say, and not the library.
#pragma once
#include "roster_file.h"

// The minutes from `start` up to but not including `end`.
typedef struct { int64_t start, end; } Stretch;
typedef struct { Stretch *data; size_t size; } Stretches;

typedef struct { Stretches quick_returns, around_calls; } Gaps;

// Returns the gaps whose last minute is in the roster's period, in order and at their full length.
Gaps find_gaps(const Roster *roster);

void free_gaps(Gaps *gaps);
