#include "settings.h"
#include <inttypes.h>
#include <stdio.h>
#include "label.h"
#include "simulate.h"

enum { DAY = 24 * 60, MID_SLEEP_TOLERANCE = 15 };  // minutes

// Returns the time of day at the middle of the longest whole sleep in these days, or -1 if there's none.
static int64_t undisturbed_mid_sleep(const Roster *days_off, const shiftsleep_Report *report) {
  int64_t longest = 0, middle = -1;
  for (size_t i = 0; i < report->timeline.size; i++) {
    const shiftsleep_Span *span = &report->timeline.data[i];
    bool is_whole = days_off->start < span->start && span->end < days_off->end;
    if (span->activity == shiftsleep_Activity_asleep && is_whole && span->end - span->start > longest) {
      longest = span->end - span->start;
      middle = (span->start + span->end) / 2 % DAY;
    }
  }
  return middle;
}

static int64_t most_debt(const shiftsleep_Report *report) {
  int64_t most = 0;
  for (size_t i = 0; i < report->samples.size; i++) {
    if (report->samples.data[i].debt > most) most = report->samples.data[i].debt;
  }
  return most;
}

DaysOff simulate_days_off(const Roster *roster) {
  Roster days_off = {
    .path = roster->path,
    .zone = shiftsleep_TimeZone_new((shiftsleep_Str){"UTC", 3}).ok,
    .settings = roster->settings,
    .start = 0,
    .end = 2 * DAY,
  };
  days_off.settings.adaptation_percent = 0;
  days_off.settings.lead_in = 28 * DAY;

  shiftsleep_Heap heap = new_heap();
  shiftsleep_Report report = simulate(&days_off, &heap);
  DaysOff found = {.mid_sleep = undisturbed_mid_sleep(&days_off, &report), .most_debt = most_debt(&report)};
  shiftsleep_free_heap(&heap);
  free_roster(&days_off);
  return found;
}

// A `usual_mid_sleep` that's out of step with the other settings makes ordinary sleep pull the body clock.
static bool is_out_of_step(const shiftsleep_Settings *settings, int64_t mid_sleep) {
  if (settings->adaptation_percent == 0 || mid_sleep < 0) return false;

  int64_t one_way = imaxabs(mid_sleep - settings->usual_mid_sleep);
  return one_way > MID_SLEEP_TOLERANCE && DAY - one_way > MID_SLEEP_TOLERANCE;
}

void print_setting_warnings(const shiftsleep_Settings *settings, DaysOff days_off) {
  if (is_out_of_step(settings, days_off.mid_sleep)) {
    printf("Check setting  usual_mid_sleep is %" PRId64 ", but the other settings give %" PRId64 "\n",
           settings->usual_mid_sleep, days_off.mid_sleep);
  }

  // Debt that the settings cause by themselves mustn't be blamed on a roster.
  if (days_off.most_debt > 0) {
    printf("Check setting  sleep_need leaves a debt of up to %s with no commitments\n", length(days_off.most_debt).text);
  }
}

#define NAME(field, kind, range) #field,
static const char *const setting_names[] = {EACH_SETTING(NAME)};
#undef NAME

// Every whole number that the library accepts is exact as a double.
static double setting_value(const shiftsleep_Settings *settings, size_t row) {
#define VALUE(field, kind, range) settings->field,
  const double values[] = {EACH_SETTING(VALUE)};
#undef VALUE
  return values[row];
}

void print_differing_settings(const shiftsleep_Settings *settings, int count) {
  bool has_heading = false;
  for (size_t row = 0; row < sizeof setting_names / sizeof *setting_names; row++) {
    bool differs = false;
    for (int i = 1; i < count; i++) differs |= setting_value(&settings[i], row) != setting_value(&settings[0], row);
    if (!differs) continue;

    if (!has_heading) puts("\nSettings that differ");
    has_heading = true;
    printf("%-26s", setting_names[row]);
    for (int i = 0; i < count; i++) printf(" %9s", exact(setting_value(&settings[i], row)).text);
    putchar('\n');
  }
}
