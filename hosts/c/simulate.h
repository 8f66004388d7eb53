// Runs the library's model on a roster.
#pragma once
#include "roster_file.h"

// Returns an empty heap for a report. Free it with shiftsleep_free_heap.
shiftsleep_Heap new_heap(void);

// The report belongs to `heap`. Ends the program if the library refuses the roster, or the heap runs out.
shiftsleep_Report simulate(const Roster *roster, shiftsleep_Heap *heap);
