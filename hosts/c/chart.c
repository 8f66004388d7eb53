#include "chart.h"
#include <stdio.h>
#include "label.h"

enum { CELL = 20 };  // minutes

// Returns the local date as a number, which is greater for a later one.
static int64_t date_at(const Roster *roster, int64_t minute) {
  shiftsleep_WallTime wall = shiftsleep_TimeZone_to_wall_time(&roster->zone, minute);
  return wall.year * 10000 + wall.month * 100 + wall.day;
}

// Draws the day that has `start` in it, and returns where the next begins. Cells are in real time, so
// the row is longer or shorter when the clocks change. Each shows its most pressing activity, so
// that a short call isn't hidden.
static int64_t print_day(const Roster *roster, const shiftsleep_Report *report, int64_t start) {
  static const char letters[] = {
    [shiftsleep_Activity_asleep] = 'z', [shiftsleep_Activity_free] = '.',
    [shiftsleep_Activity_winding_down] = '-', [shiftsleep_Activity_getting_ready] = '+',
    [shiftsleep_Activity_duty] = 'D', [shiftsleep_Activity_travel] = 't',
    [shiftsleep_Activity_work] = 'W', [shiftsleep_Activity_call_out] = 'C',
  };

  shiftsleep_WallTime first = shiftsleep_TimeZone_to_wall_time(&roster->zone, start);
  int64_t midnight = start - first.hour * 60 - first.minute, end = start;

  // The day goes on if the clocks go back across midnight.
  int64_t date = date_at(roster, start);
  while (end < roster->end && date_at(roster, end) <= date) end++;

  printf("%.10s ", date_and_time(roster, start).text);
  for (int64_t cell = midnight; cell < end; cell += CELL) {
    int activity = -1;
    for (int64_t minute = cell < start ? start : cell; minute < cell + CELL && minute < end; minute++) {
      shiftsleep_Activity now = report->samples.data[minute - roster->start].activity;
      if (now > activity) activity = now;
    }
    putchar(activity < 0 ? ' ' : letters[activity]);
  }
  putchar('\n');
  return end;
}

void print_chart(const Roster *roster, const shiftsleep_Report *report) {
  printf("%11s%s\n", "", "00       03       06       09       12       15       18       21");
  for (int64_t day = roster->start; day < roster->end;) day = print_day(roster, report, day);
  puts("z asleep  . free  + getting ready  - winding down  D duty  t travel  W work  C call-out\n");
}
