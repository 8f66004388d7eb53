#include "findings.h"
#include <stdio.h>
#include "label.h"

// Whether any of a commitment, from its nap or getting ready to winding down, is in the period or its lead-in.
static bool is_modeled(const Roster *roster, const shiftsleep_Commitment *c) {
  int64_t nap = shiftsleep_nap_before(c, &roster->zone, &roster->settings);
  return c->start - c->travel_before - c->get_ready - nap < roster->end &&
         c->end + c->travel_after + c->wind_down > roster->start - roster->settings.lead_in;
}

static void print_not_modeled(const Roster *roster) {
  bool has_any = false;
  for (size_t i = 0; i < roster->count; i++) {
    if (is_modeled(roster, &roster->commitments[i])) continue;

    long first = roster->lines[i], last = first;
    while (i + 1 < roster->count && roster->lines[i + 1] == last + 1 && !is_modeled(roster, &roster->commitments[i + 1])) {
      last = roster->lines[++i];
    }

    printf("%s%ld", has_any ? ", " : "Not modeled    outside the period and lead-in: line ", first);
    if (last > first) printf("-%ld", last);
    has_any = true;
  }
  if (has_any) putchar('\n');
}

// Lists each gap at its full length, but with only the travel and sleep that are in the period.
static void print_gaps(const Roster *roster, const shiftsleep_Report *report, Stretches gaps, const char *heading,
                       const char *description) {
  for (size_t i = 0; i < gaps.size; i++) {
    Stretch gap = gaps.data[i];
    bool began_earlier = gap.start < roster->start;
    int64_t travel = 0, sleep = 0;
    for (int64_t minute = began_earlier ? roster->start : gap.start; minute < gap.end; minute++) {
      shiftsleep_Activity activity = report->samples.data[minute - roster->start].activity;
      travel += activity == shiftsleep_Activity_travel;
      sleep += activity == shiftsleep_Activity_asleep;
    }

    printf("%-14s %s %s %s, with %s of travel and %s of sleep%s\n", heading, date_and_time(roster, gap.start).text,
           length(gap.end - gap.start).text, description, length(travel).text, length(sleep).text,
           began_earlier ? " since the period began" : "");
  }
}

static void print_clashes(const Roster *roster, const shiftsleep_Report *report) {
  for (size_t i = 0; i < report->clashes.size; i++) {
    const shiftsleep_Clash *clash = &report->clashes.data[i];
    printf("Clash          %s line %ld loses %s, and %s of its travel\n",
           date_and_time(roster, roster->commitments[clash->commitment].start).text,
           roster->lines[clash->commitment], length(clash->minutes_lost).text, length(clash->travel_lost).text);
  }
}

static void print_low_alertness(const Roster *roster, const shiftsleep_Report *report) {
  for (size_t i = 0; i < report->low_alertness.size; i++) {
    const shiftsleep_Period *low = &report->low_alertness.data[i];
    printf("Low alertness  %s %s, with %s at work and %s traveling\n", date_and_time(roster, low->start).text,
           length(low->end - low->start).text, length(low->minutes.work + low->minutes.call_out).text,
           length(low->minutes.travel).text);
  }
}

static void print_spells(const Roster *roster, const shiftsleep_Report *report) {
  static const char row[] = "%-17s %10s  %12s  %6s  %6s  %16s  %13s\n";

  if (report->spells.size) printf(row, "Work", "Length", "Slept in 24h", "in 48h", "Debt", "Lowest alertness", "Awake by home");
  for (size_t i = 0; i < report->spells.size; i++) {
    const shiftsleep_Spell *spell = &report->spells.data[i];
    printf(row, date_and_time(roster, spell->start).text,
           marked(length(spell->end - spell->start), spell->end == roster->end ? "+" : "").text,
           length_if_known(spell->slept_in_24h).text, length_if_known(spell->slept_in_48h).text, length(spell->debt).text,
           rounded_down(spell->lowest_alertness).text, length_if_known(spell->awake_by_home).text);
  }
}

void print_findings(const Roster *roster, const shiftsleep_Report *report, const Gaps *gaps) {
  print_not_modeled(roster);
  print_gaps(roster, report, gaps->quick_returns, "Quick return", "between shifts");
  print_gaps(roster, report, gaps->around_calls, "Cut by a call", "off");
  print_clashes(roster, report);
  print_low_alertness(roster, report);
  print_spells(roster, report);
  putchar('\n');
}
