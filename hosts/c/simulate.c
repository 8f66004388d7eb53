#include "simulate.h"
#include <stdio.h>
#include <stdlib.h>

// With this limit, a slip in a year gets a message and doesn't fill the machine's memory. It's room
// for about 80 years.
static const size_t memory_limit = (size_t)2 << 30;

shiftsleep_Heap new_heap(void) { return (shiftsleep_Heap){.limit = memory_limit}; }

shiftsleep_Report simulate(const Roster *roster, shiftsleep_Heap *heap) {
  shiftsleep_Scenario scenario = {roster->start, roster->end, {roster->commitments, roster->count}};
  shiftsleep_ReportOrProblem result;
  if (shiftsleep_try_simulate(heap, &scenario, &roster->zone, &roster->settings, &result) != shiftsleep_RETURNED) {
    fprintf(stderr, "%s: with its lead-in, the period is too long (%s)\n", roster->path, shiftsleep_stopped());
    exit(1);
  }

  if (result.kind == shiftsleep_ReportOrProblem_ok) return result.ok;
  if (result.failed.kind == shiftsleep_Problem_empty_scenario) {
    refuse(roster->path, 0, "the period has to end after it starts");
  }
  refuse(roster->path, roster->lines[result.failed.empty_commitment], "it has to end after it starts");
}
