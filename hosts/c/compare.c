// Runs the model through each roster file that it's given, and sets their totals side by side.
#include <inttypes.h>
#include <stdio.h>
#include <stdlib.h>
#include "roster_file.h"

// With this limit, a slip in a year gets a message and doesn't fill the machine's memory. It's room
// for about 80 years.
static const size_t memory_limit = (size_t)2 << 30;

// Which figures matter is for this tool to say, and not the library.
enum { QUICK_RETURN = 11 * 60 };
enum { SLEEP, WORK, TRAVEL, DUTIES, LONGEST_REST, QUICK_RETURNS, LOST, LOW, LOW_AT_WORK, LOW_IN_TRAVEL, FIGURES };

static const char *const figure_names[FIGURES] = {
  [SLEEP] = "Sleep",
  [WORK] = "Work and call-outs",
  [TRAVEL] = "Travel",
  [DUTIES] = "Duties",
  [LONGEST_REST] = "Longest continuous rest",
  [QUICK_RETURNS] = "Returns in under 11 hours",
  [LOST] = "Lost to clashes",
  [LOW] = "Low alertness",
  [LOW_AT_WORK] = "  at work",
  [LOW_IN_TRAVEL] = "  while traveling",
};

typedef struct { int64_t of[FIGURES]; } Figures;
typedef struct { char text[32]; } Label;

static Label length(int64_t minutes) {
  Label label;
  snprintf(label.text, sizeof label.text, "%" PRId64 "h%02d", minutes / 60, (int)(minutes % 60));
  return label;
}

// The report belongs to `heap`.
static shiftsleep_Report simulate(const Roster *roster, shiftsleep_Heap *heap) {
  shiftsleep_Scenario scenario = {roster->start, roster->end, {roster->commitments, roster->count}};
  shiftsleep_ReportOrProblem result;
  if (shiftsleep_try_simulate(heap, &scenario, &roster->zone, &roster->settings, &result) != shiftsleep_RETURNED) {
    fprintf(stderr, "%s: a value is out of range, or the period is too long (%s)\n", roster->path, shiftsleep_stopped());
    exit(1);
  }

  if (result.kind == shiftsleep_ReportOrProblem_ok) return result.ok;
  if (result.failed.kind == shiftsleep_Problem_empty_scenario) {
    refuse(roster->path, 0, "the period has to end after it starts");
  }
  refuse(roster->path, roster->lines[result.failed.empty_commitment], "it has to end after it starts");
}

// Time off at either end of the period may go on beyond it, so it isn't known to be short.
static bool is_quick_return(const Roster *roster, const shiftsleep_Period *off) {
  return off->start > roster->start && off->end < roster->end && off->end - off->start < QUICK_RETURN;
}

static Figures figures_of(const Roster *roster, const shiftsleep_Report *report) {
  const shiftsleep_Totals *all = &report->minutes, *low = &report->low_alertness_minutes;
  Figures figures = {{
    [SLEEP] = all->asleep,
    [WORK] = all->work + all->call_out,
    [TRAVEL] = all->travel,
    [DUTIES] = all->duty,
    [LOW_AT_WORK] = low->work + low->call_out,
    [LOW_IN_TRAVEL] = low->travel,
  }};

  for (size_t i = 0; i < report->rests.size; i++) {
    int64_t minutes = report->rests.data[i].end - report->rests.data[i].start;
    if (minutes > figures.of[LONGEST_REST]) figures.of[LONGEST_REST] = minutes;
  }
  for (size_t i = 0; i < report->time_off.size; i++) {
    figures.of[QUICK_RETURNS] += is_quick_return(roster, &report->time_off.data[i]);
  }
  for (size_t i = 0; i < report->clashes.size; i++) {
    figures.of[LOST] += report->clashes.data[i].minutes_lost + report->clashes.data[i].travel_lost;
  }
  for (size_t i = 0; i < report->low_alertness.size; i++) {
    figures.of[LOW] += report->low_alertness.data[i].end - report->low_alertness.data[i].start;
  }
  return figures;
}

static void print_comparison(const Figures *figures, int count) {
  printf("%-26s", "Roster");
  for (int i = 0; i < count; i++) printf(" %9d", i + 1);
  putchar('\n');

  for (int row = 0; row < FIGURES; row++) {
    printf("%-26s", figure_names[row]);
    for (int i = 0; i < count; i++) {
      if (row == QUICK_RETURNS) printf(" %9" PRId64, figures[i].of[row]);
      else printf(" %9s", length(figures[i].of[row]).text);
    }
    putchar('\n');
  }
}

int main(int argc, char **argv) {
  int count = argc - 1;
  if (count < 1) {
    fputs("usage: compare ROSTER...\n", stderr);
    return 2;
  }

  Figures figures[count];
  int64_t minutes = 0;
  for (int i = 0; i < count; i++) {
    Roster roster = read_roster(argv[i + 1]);
    if (i > 0 && roster.end - roster.start != minutes) {
      refuse(roster.path, 0, "its period isn't as long as the first roster's, so their totals can't be compared");
    }
    minutes = roster.end - roster.start;

    shiftsleep_Heap heap = {.limit = memory_limit};
    shiftsleep_Report report = simulate(&roster, &heap);
    printf("Roster %d: %s\n\n", i + 1, roster.path);
    figures[i] = figures_of(&roster, &report);
    shiftsleep_free_heap(&heap);
    free_roster(&roster);
  }

  print_comparison(figures, count);
  puts("\nThis is a model of an imagined worker, and says nothing about any real person.");
  return fflush(stdout) != 0 || ferror(stdout);
}
