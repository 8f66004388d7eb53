// Tests what crosses between C and the library: records, failures, bad arguments and memory.
#include <math.h>
#include <string.h>
#include "support/expect.h"
#include "shiftsleep.h"

static shiftsleep_TimeZone london;

// Returns a minute of October 2027. The clocks go back on the 31st.
static int64_t october(int day, int hour) {
  shiftsleep_WallTime wall = {.year = 2027, .month = 10, .day = day, .hour = hour};
  shiftsleep_IntOrTimeProblem minute = shiftsleep_TimeZone_to_minute(&london, &wall);
  EXPECT(minute.kind == shiftsleep_IntOrTimeProblem_ok);
  return minute.ok;
}

static void a_report_arrives_whole_and_is_freed(void) {
  shiftsleep_Commitment night = {
    .kind = shiftsleep_Kind_shift, .start = october(30, 22), .end = october(31, 6), .travel_after = 45,
  };
  shiftsleep_Scenario scenario = {october(30, 12), october(31, 12), {&night, 1}};
  shiftsleep_Settings settings = shiftsleep_default_settings();
  shiftsleep_Heap heap = {0};
  shiftsleep_ReportOrProblem result;
  EXPECT(shiftsleep_try_simulate(&heap, &scenario, &london, &settings, &result) == shiftsleep_RETURNED);
  EXPECT(result.kind == shiftsleep_ReportOrProblem_ok);

  shiftsleep_Report *report = &result.ok;
  EXPECT(report->samples.size == 25 * 60 && report->minutes.work == 9 * 60);
  EXPECT(report->timeline.data[1].activity == shiftsleep_Activity_work);
  EXPECT(report->timeline.data[1].start == night.start && report->timeline.data[1].end == night.end);
  EXPECT(report->rests.size == 2 && report->rests.data[1].start == night.end + 45);
  EXPECT(report->low_alertness.size == 1 && report->low_alertness.data[0].minutes.travel == 45);

  EXPECT(report->spells.size == 1);
  shiftsleep_Spell spell = report->spells.data[0];
  EXPECT(spell.start == night.start && spell.end == night.end && spell.debt == report->samples.data[10 * 60].debt);
  EXPECT(spell.slept_in_24h.is_some && spell.slept_in_24h.value == 8 * 60 + 9);

  EXPECT(shiftsleep_try_drop_Report(&heap, report) == shiftsleep_RETURNED && heap.size == 0);
  shiftsleep_free_heap(&heap);
}

static void failures_say_what_is_wrong(void) {
  shiftsleep_WallTime twice = {.year = 2027, .month = 10, .day = 31, .hour = 1};
  shiftsleep_IntOrTimeProblem minute = shiftsleep_TimeZone_to_minute(&london, &twice);
  EXPECT(minute.kind == shiftsleep_IntOrTimeProblem_failed);
  EXPECT(minute.failed == shiftsleep_TimeProblem_shown_twice);

  shiftsleep_Commitment calls[] = {
    {.kind = shiftsleep_Kind_call_out, .start = october(1, 3), .end = october(1, 4)},
    {.kind = shiftsleep_Kind_call_out, .start = october(1, 5), .end = october(1, 5)},
  };
  shiftsleep_Scenario scenario = {october(1, 0), october(2, 0), {calls, 2}};
  shiftsleep_Settings settings = shiftsleep_default_settings();
  shiftsleep_ReportOrProblem result = shiftsleep_simulate(&scenario, &london, &settings);
  EXPECT(result.kind == shiftsleep_ReportOrProblem_failed);
  EXPECT(result.failed.kind == shiftsleep_Problem_empty_commitment && result.failed.empty_commitment == 1);
}

// Whether a call with a heap of 64 MB is stopped, for a reason that has `word` in it.
static bool stops(shiftsleep_Scenario scenario, shiftsleep_Settings settings, const char *word) {
  shiftsleep_Heap heap = {.limit = 64 << 20};
  shiftsleep_ReportOrProblem result;
  bool has_stopped = shiftsleep_try_simulate(&heap, &scenario, &london, &settings, &result) != shiftsleep_RETURNED;
  shiftsleep_free_heap(&heap);
  return has_stopped && strstr(shiftsleep_stopped(), word);
}

static void values_out_of_range_stop_only_the_call(void) {
  const shiftsleep_Settings defaults = shiftsleep_default_settings();
  shiftsleep_Commitment shift = {.kind = shiftsleep_Kind_shift, .start = october(1, 9), .end = october(1, 17)};
  shiftsleep_Scenario day = {october(1, 0), october(2, 0), {&shift, 1}};

  shiftsleep_Settings settings = defaults;
  settings.pressure_rise = NAN;
  EXPECT(stops(day, settings, "Hours"));
  settings = defaults;
  settings.wake_at = settings.fall_asleep_at;
  EXPECT(stops(day, settings, "wake_at < resume_at"));
  settings = defaults;
  settings.nap_length = -1;
  EXPECT(stops(day, settings, "NapMinutes"));
  settings.nap_length = 241;
  EXPECT(stops(day, settings, "NapMinutes"));
  settings.nap_length = 240;
  EXPECT(!stops(day, settings, ""));
  EXPECT(stops(day, (shiftsleep_Settings){0}, "Hours"));

  shift.travel_before = -1;
  EXPECT(stops(day, defaults, "Minutes"));
  shift.travel_before = 0;
  shift.kind = 9;
  EXPECT(stops(day, defaults, "boundary"));
  shift.kind = shiftsleep_Kind_shift;

  shiftsleep_Scenario whole_calendar = {-1035593280, 4222846080, {&shift, 1}};
  EXPECT(stops(whole_calendar, defaults, "Memory"));
  EXPECT(!stops(day, defaults, ""));
}

// Whether this many years fit in the memory that README.md gives: 23 MB for each, and 2 MB for the lead-in.
static bool years_fit(int years, double low_alertness_below) {
  shiftsleep_Scenario scenario = {.start = 0, .end = years * 365 * 1440};
  shiftsleep_Settings settings = shiftsleep_default_settings();
  settings.low_alertness_below = low_alertness_below;
  shiftsleep_Heap heap = {.limit = (years * 23 + 2) * 1000000};
  shiftsleep_ReportOrProblem result;
  bool fits = shiftsleep_try_simulate(&heap, &scenario, &london, &settings, &result) == shiftsleep_RETURNED;
  shiftsleep_free_heap(&heap);
  return fits;
}

static void low_alertness_needs_no_more_memory(void) {
  for (int tenths = 0; tenths <= 10; tenths++) {
    EXPECT(years_fit(1, tenths / 10.0));
    EXPECT(years_fit(2, tenths / 10.0));
  }
}

int main(void) {
  shiftsleep_TimeZoneOrTimeProblem zone = shiftsleep_TimeZone_new((shiftsleep_Str){"Europe/London", 13});
  EXPECT(zone.kind == shiftsleep_TimeZoneOrTimeProblem_ok);
  london = zone.ok;

  a_report_arrives_whole_and_is_freed();
  failures_say_what_is_wrong();
  values_out_of_range_stop_only_the_call();
  low_alertness_needs_no_more_memory();
  shiftsleep_drop_TimeZone(&london);
}
