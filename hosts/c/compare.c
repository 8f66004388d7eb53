// Draws the modeled days of each roster file that it's given, and sets their totals side by side.
#include <inttypes.h>
#include <stdio.h>
#include <stdlib.h>
#include "roster_file.h"

// With this limit, a slip in a year gets a message and doesn't fill the machine's memory. It's room
// for about 80 years.
static const size_t memory_limit = (size_t)2 << 30;

// Which figures matter is for this tool to say, and not the library.
enum { QUICK_RETURN = 11 * 60 };
enum { SLEEP, WORK, TRAVEL, DUTIES, LONGEST_REST, QUICK_RETURNS, LOST, LOW, LOW_AT_WORK, LOW_IN_TRAVEL, FIGURES };

static const char *const figure_names[FIGURES] = {
  [SLEEP] = "Sleep",
  [WORK] = "Work and call-outs",
  [TRAVEL] = "Travel",
  [DUTIES] = "Duties",
  [LONGEST_REST] = "Longest continuous rest",
  [QUICK_RETURNS] = "Returns in under 11 hours",
  [LOST] = "Lost to clashes",
  [LOW] = "Low alertness",
  [LOW_AT_WORK] = "  at work",
  [LOW_IN_TRAVEL] = "  while traveling",
};

typedef struct { int64_t of[FIGURES]; } Figures;
typedef struct { char text[32]; } Label;

static Label length(int64_t minutes) {
  Label label;
  snprintf(label.text, sizeof label.text, "%" PRId64 "h%02d", minutes / 60, (int)(minutes % 60));
  return label;
}

static Label date_and_time(const Roster *roster, int64_t minute) {
  static const char *const showings[] = {
    [shiftsleep_Showing_only] = " ", [shiftsleep_Showing_first] = "a", [shiftsleep_Showing_second] = "b",
  };

  shiftsleep_WallTime wall = shiftsleep_TimeZone_to_wall_time(&roster->zone, minute);
  Label label;
  snprintf(label.text, sizeof label.text, "%04d-%02d-%02d %02d:%02d%s", (int)wall.year, (int)wall.month,
           (int)wall.day, (int)wall.hour, (int)wall.minute, showings[wall.showing]);
  return label;
}

// The report belongs to `heap`.
static shiftsleep_Report simulate(const Roster *roster, shiftsleep_Heap *heap) {
  shiftsleep_Scenario scenario = {roster->start, roster->end, {roster->commitments, roster->count}};
  shiftsleep_ReportOrProblem result;
  if (shiftsleep_try_simulate(heap, &scenario, &roster->zone, &roster->settings, &result) != shiftsleep_RETURNED) {
    fprintf(stderr, "%s: a value is out of range, or the period is too long (%s)\n", roster->path, shiftsleep_stopped());
    exit(1);
  }

  if (result.kind == shiftsleep_ReportOrProblem_ok) return result.ok;
  if (result.failed.kind == shiftsleep_Problem_empty_scenario) {
    refuse(roster->path, 0, "the period has to end after it starts");
  }
  refuse(roster->path, roster->lines[result.failed.empty_commitment], "it has to end after it starts");
}

static bool is_work(const shiftsleep_Commitment *c) {
  return c->kind == shiftsleep_Kind_shift || c->kind == shiftsleep_Kind_call_out;
}

// Unlike the report, this can tell for a minute that's outside the period.
static bool is_at_work(const Roster *roster, int64_t minute) {
  for (size_t i = 0; i < roster->count; i++) {
    const shiftsleep_Commitment *c = &roster->commitments[i];
    if (is_work(c) && c->start <= minute && minute < c->end) return true;
  }
  return false;
}

// Returns when time off really began, which may be before the period, or INT64_MIN if no work came before it.
static int64_t off_since(const Roster *roster, const shiftsleep_Period *off) {
  if (off->start > roster->start) return off->start;

  int64_t since = INT64_MIN;
  for (size_t i = 0; i < roster->count; i++) {
    const shiftsleep_Commitment *c = &roster->commitments[i];
    if (is_work(c) && since < c->end && c->end <= off->start) since = c->end;
  }
  return since;
}

// A return belongs to the period that has its last minute off, so adjoining periods count it once.
static bool is_quick_return(const Roster *roster, const shiftsleep_Period *off) {
  return off_since(roster, off) > off->end - QUICK_RETURN && (off->end < roster->end || is_at_work(roster, off->end));
}

enum { CELL = 20 };  // minutes

// Returns the local date as a number, which is greater for a later one.
static int64_t date_at(const Roster *roster, int64_t minute) {
  shiftsleep_WallTime wall = shiftsleep_TimeZone_to_wall_time(&roster->zone, minute);
  return wall.year * 10000 + wall.month * 100 + wall.day;
}

// Draws the day that has `start` in it, and returns where the next begins. Cells are in real time, so
// the row is longer or shorter when the clocks change. Each shows its most pressing activity, so
// that a short call isn't hidden.
static int64_t print_day(const Roster *roster, const shiftsleep_Report *report, int64_t start) {
  static const char letters[] = {
    [shiftsleep_Activity_asleep] = 'z', [shiftsleep_Activity_free] = '.',
    [shiftsleep_Activity_winding_down] = '-', [shiftsleep_Activity_getting_ready] = '+',
    [shiftsleep_Activity_duty] = 'D', [shiftsleep_Activity_travel] = 't',
    [shiftsleep_Activity_work] = 'W', [shiftsleep_Activity_call_out] = 'C',
  };

  shiftsleep_WallTime first = shiftsleep_TimeZone_to_wall_time(&roster->zone, start);
  int64_t midnight = start - first.hour * 60 - first.minute, end = start;

  // The day goes on if the clocks go back across midnight.
  int64_t date = date_at(roster, start);
  while (end < roster->end && date_at(roster, end) <= date) end++;

  printf("%.10s ", date_and_time(roster, start).text);
  for (int64_t cell = midnight; cell < end; cell += CELL) {
    int activity = -1;
    for (int64_t minute = cell < start ? start : cell; minute < cell + CELL && minute < end; minute++) {
      shiftsleep_Activity now = report->samples.data[minute - roster->start].activity;
      if (now > activity) activity = now;
    }
    putchar(activity < 0 ? ' ' : letters[activity]);
  }
  putchar('\n');
  return end;
}

static void print_chart(const Roster *roster, const shiftsleep_Report *report) {
  printf("%11s%s\n", "", "00       03       06       09       12       15       18       21");
  for (int64_t day = roster->start; day < roster->end;) day = print_day(roster, report, day);
  puts("z asleep  . free  + getting ready  - winding down  D duty  t travel  W work  C call-out\n");
}

static void print_findings(const Roster *roster, const shiftsleep_Report *report) {
  for (size_t i = 0; i < report->time_off.size; i++) {
    const shiftsleep_Period *off = &report->time_off.data[i];
    if (!is_quick_return(roster, off)) continue;
    int64_t since = off_since(roster, off);
    printf("Quick return   %s %s off, with %s of travel and %s of sleep%s\n", date_and_time(roster, since).text,
           length(off->end - since).text, length(off->minutes.travel).text, length(off->minutes.asleep).text,
           since < roster->start ? " since the period began" : "");
  }

  for (size_t i = 0; i < report->clashes.size; i++) {
    const shiftsleep_Clash *clash = &report->clashes.data[i];
    printf("Clash          %s line %ld loses %s, and %s of its travel\n",
           date_and_time(roster, roster->commitments[clash->commitment].start).text,
           roster->lines[clash->commitment], length(clash->minutes_lost).text, length(clash->travel_lost).text);
  }

  for (size_t i = 0; i < report->low_alertness.size; i++) {
    const shiftsleep_Period *low = &report->low_alertness.data[i];
    printf("Low alertness  %s %s, with %s at work and %s traveling\n", date_and_time(roster, low->start).text,
           length(low->end - low->start).text, length(low->minutes.work + low->minutes.call_out).text,
           length(low->minutes.travel).text);
  }
  putchar('\n');
}

static Figures figures_of(const Roster *roster, const shiftsleep_Report *report) {
  const shiftsleep_Totals *all = &report->minutes, *low = &report->low_alertness_minutes;
  Figures figures = {{
    [SLEEP] = all->asleep,
    [WORK] = all->work + all->call_out,
    [TRAVEL] = all->travel,
    [DUTIES] = all->duty,
    [LOST] = report->lost_to_clashes,
    [LOW_AT_WORK] = low->work + low->call_out,
    [LOW_IN_TRAVEL] = low->travel,
  }};

  for (size_t i = 0; i < report->rests.size; i++) {
    int64_t minutes = report->rests.data[i].end - report->rests.data[i].start;
    if (minutes > figures.of[LONGEST_REST]) figures.of[LONGEST_REST] = minutes;
  }
  for (size_t i = 0; i < report->time_off.size; i++) {
    figures.of[QUICK_RETURNS] += is_quick_return(roster, &report->time_off.data[i]);
  }
  for (size_t i = 0; i < report->low_alertness.size; i++) {
    figures.of[LOW] += report->low_alertness.data[i].end - report->low_alertness.data[i].start;
  }
  return figures;
}

static void print_comparison(const Figures *figures, int count) {
  printf("%-26s", "Roster");
  for (int i = 0; i < count; i++) printf(" %9d", i + 1);
  putchar('\n');

  for (int row = 0; row < FIGURES; row++) {
    printf("%-26s", figure_names[row]);
    for (int i = 0; i < count; i++) {
      if (row == QUICK_RETURNS) printf(" %9" PRId64, figures[i].of[row]);
      else printf(" %9s", length(figures[i].of[row]).text);
    }
    putchar('\n');
  }
}

int main(int argc, char **argv) {
  int count = argc - 1;
  if (count < 1) {
    fputs("usage: compare ROSTER...\n", stderr);
    return 2;
  }

  Figures figures[count];
  int64_t minutes = 0;
  for (int i = 0; i < count; i++) {
    Roster roster = read_roster(argv[i + 1]);
    if (i > 0 && roster.end - roster.start != minutes) {
      refuse(roster.path, 0, "its period isn't as long as the first roster's, so their totals can't be compared");
    }
    minutes = roster.end - roster.start;

    shiftsleep_Heap heap = {.limit = memory_limit};
    shiftsleep_Report report = simulate(&roster, &heap);
    printf("Roster %d: %s\n\n", i + 1, roster.path);
    print_chart(&roster, &report);
    print_findings(&roster, &report);
    figures[i] = figures_of(&roster, &report);
    shiftsleep_free_heap(&heap);
    free_roster(&roster);
  }

  print_comparison(figures, count);
  puts("\nThis is a model of an imagined worker, and says nothing about any real person.");
  return fflush(stdout) != 0 || ferror(stdout);
}
