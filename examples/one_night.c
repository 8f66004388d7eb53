// Prints how much of a night's rest is left after a call at 02:00.
#include <stdio.h>
#include "shiftsleep.h"

int main(void) {
  shiftsleep_TimeZoneOrTimeProblem zone = shiftsleep_TimeZone_new((shiftsleep_Str){"Europe/London", 13});
  if (zone.kind != shiftsleep_TimeZoneOrTimeProblem_ok) return 1;

  shiftsleep_WallTime wall = {.year = 2027, .month = 2, .day = 1, .hour = 22};
  shiftsleep_IntOrTimeProblem start = shiftsleep_TimeZone_to_minute(&zone.ok, &wall);
  if (start.kind != shiftsleep_IntOrTimeProblem_ok) return 1;

  shiftsleep_Commitment call = {
    .kind = shiftsleep_Kind_call_out, .start = start.ok + 240, .end = start.ok + 270, .wind_down = 20,
  };
  shiftsleep_Scenario scenario = {.start = start.ok, .end = start.ok + 600, .commitments = {&call, 1}};
  shiftsleep_Settings settings = shiftsleep_default_settings();

  // With the try_ form, a value that's out of range stops the call and not the whole process.
  shiftsleep_Heap heap = {.limit = 100 << 20};
  shiftsleep_ReportOrProblem report;
  if (shiftsleep_try_simulate(&heap, &scenario, &zone.ok, &settings, &report) != shiftsleep_RETURNED) {
    fprintf(stderr, "%s\n", shiftsleep_stopped());
    return 1;
  }
  if (report.kind != shiftsleep_ReportOrProblem_ok) return 1;

  for (size_t i = 0; i < report.ok.rests.size; i++) {
    shiftsleep_Period rest = report.ok.rests.data[i];
    printf("%d minutes of rest, %d asleep\n", (int)(rest.end - rest.start), (int)rest.minutes.asleep);
  }

  shiftsleep_free_heap(&heap);  // This frees the report.
  shiftsleep_drop_TimeZone(&zone.ok);
}
