// Draws the modeled days of each roster file that it's given, and sets their totals side by side.
#include <inttypes.h>
#include <stdio.h>
#include <stdlib.h>
#include "chart.h"
#include "findings.h"
#include "gaps.h"
#include "label.h"
#include "roster_file.h"
#include "settings.h"
#include "simulate.h"

enum {
  SLEEP, WORK, TRAVEL, DUTIES, LONGEST_REST, QUICK_RETURNS, GAPS_AROUND_CALLS, LOST, LOW, LOW_AT_WORK, LOW_IN_TRAVEL,
  FIGURES
};

static const char *const figure_names[FIGURES] = {
  [SLEEP] = "Sleep",
  [WORK] = "Work and call-outs",
  [TRAVEL] = "Travel",
  [DUTIES] = "Duties",
  [LONGEST_REST] = "Longest continuous rest",
  [QUICK_RETURNS] = "Returns in under 11 hours",
  [GAPS_AROUND_CALLS] = "Short gaps around calls",
  [LOST] = "Lost to clashes",
  [LOW] = "Low alertness",
  [LOW_AT_WORK] = "  at work",
  [LOW_IN_TRAVEL] = "  while traveling",
};

// Sleep before a spell is short if it's under either of these.
enum { SHORT_IN_24H = 5 * 60, SHORT_IN_48H = 12 * 60 };
enum { MOST_DEBT, ON_SHORT_SLEEP, LOWEST_ALERTNESS, LONGEST_AWAKE, WORK_FIGURES };

static const char *const work_figure_names[WORK_FIGURES] = {
  [MOST_DEBT] = "Most debt brought to work",
  [ON_SHORT_SLEEP] = "Work begun on short sleep",
  [LOWEST_ALERTNESS] = "Lowest alertness at work",
  [LONGEST_AWAKE] = "Longest awake by home",
};

typedef struct {
  int64_t of[FIGURES];
  Label of_work[WORK_FIGURES];  // These are text, since they may be unknown or missing.
  bool is_longest_rest_cut, is_spell_cut, has_unknown;
} Figures;

// This goes by the minutes, since a spell that began before the period isn't listed.
static Label lowest_alertness_at_work(const shiftsleep_Report *report) {
  const shiftsleep_Sample *lowest = NULL;
  for (size_t i = 0; i < report->samples.size; i++) {
    const shiftsleep_Sample *sample = &report->samples.data[i];
    bool is_at_work = sample->activity == shiftsleep_Activity_work || sample->activity == shiftsleep_Activity_call_out;
    if (is_at_work && (!lowest || sample->alertness < lowest->alertness)) lowest = sample;
  }
  return lowest ? rounded_down(lowest->alertness) : (Label){"-"};
}

// `minutes` is the greatest of the known figures, or -1 if there are none.
static Label greatest(int64_t minutes, bool has_unknown) {
  if (minutes < 0) return has_unknown ? (Label){"?"} : (Label){"-"};
  return marked(length(minutes), has_unknown ? "?" : "");
}

static bool is_known_under(shiftsleep_IntOrNone minutes, int64_t limit) { return minutes.is_some && minutes.value < limit; }

static void add_work_figures(Figures *figures, const Roster *roster, const shiftsleep_Report *report) {
  int64_t most_debt = -1, on_short_sleep = 0, longest_awake = -1;
  bool is_sleep_unknown = false, is_awake_unknown = false;
  for (size_t i = 0; i < report->spells.size; i++) {
    const shiftsleep_Spell *spell = &report->spells.data[i];
    if (spell->debt > most_debt) most_debt = spell->debt;
    on_short_sleep += is_known_under(spell->slept_in_24h, SHORT_IN_24H) || is_known_under(spell->slept_in_48h, SHORT_IN_48H);
    is_sleep_unknown |= !spell->slept_in_24h.is_some || !spell->slept_in_48h.is_some;
    if (!spell->awake_by_home.is_some) is_awake_unknown = true;
    else if (spell->awake_by_home.value > longest_awake) longest_awake = spell->awake_by_home.value;
    figures->is_spell_cut |= spell->end == roster->end;
  }

  figures->of_work[MOST_DEBT] = greatest(most_debt, false);
  snprintf(figures->of_work[ON_SHORT_SLEEP].text, sizeof(Label), "%" PRId64 "%s", on_short_sleep, is_sleep_unknown ? "?" : "");
  figures->of_work[LOWEST_ALERTNESS] = lowest_alertness_at_work(report);
  figures->of_work[LONGEST_AWAKE] = greatest(longest_awake, is_awake_unknown);
  figures->has_unknown = is_sleep_unknown || is_awake_unknown;
}

static Figures figures_of(const Roster *roster, const shiftsleep_Report *report, const Gaps *gaps) {
  const shiftsleep_Totals *all = &report->minutes, *low = &report->low_alertness_minutes;
  Figures figures = {.of = {
    [SLEEP] = all->asleep,
    [WORK] = all->work + all->call_out,
    [TRAVEL] = all->travel,
    [DUTIES] = all->duty,
    [QUICK_RETURNS] = gaps->quick_returns.size,
    [GAPS_AROUND_CALLS] = gaps->around_calls.size,
    [LOST] = report->lost_to_clashes,
    [LOW_AT_WORK] = low->work + low->call_out,
    [LOW_IN_TRAVEL] = low->travel,
  }};

  for (size_t i = 0; i < report->rests.size; i++) {
    int64_t minutes = report->rests.data[i].end - report->rests.data[i].start;
    if (minutes > figures.of[LONGEST_REST]) figures.of[LONGEST_REST] = minutes;
  }
  for (size_t i = 0; i < report->rests.size; i++) {
    const shiftsleep_Period *rest = &report->rests.data[i];
    bool is_cut = rest->start == roster->start || rest->end == roster->end;
    if (is_cut && rest->end - rest->start == figures.of[LONGEST_REST]) figures.is_longest_rest_cut = true;
  }
  for (size_t i = 0; i < report->low_alertness.size; i++) {
    figures.of[LOW] += report->low_alertness.data[i].end - report->low_alertness.data[i].start;
  }
  add_work_figures(&figures, roster, report);
  return figures;
}

static void print_comparison(const Figures *figures, int count) {
  printf("%-26s", "Roster");
  for (int i = 0; i < count; i++) printf(" %9d", i + 1);
  putchar('\n');

  for (int row = 0; row < FIGURES; row++) {
    printf("%-26s", figure_names[row]);
    for (int i = 0; i < count; i++) {
      if (row == QUICK_RETURNS || row == GAPS_AROUND_CALLS) printf(" %9" PRId64, figures[i].of[row]);
      else if (row == LONGEST_REST && figures[i].is_longest_rest_cut) printf(" %8s+", length(figures[i].of[row]).text);
      else printf(" %9s", length(figures[i].of[row]).text);
    }
    putchar('\n');
  }

  for (int row = 0; row < WORK_FIGURES; row++) {
    printf("%-26s", work_figure_names[row]);
    for (int i = 0; i < count; i++) printf(" %9s", figures[i].of_work[row].text);
    putchar('\n');
  }

  bool is_any_cut = false, is_any_unknown = false;
  for (int i = 0; i < count; i++) {
    is_any_cut |= figures[i].is_longest_rest_cut || figures[i].is_spell_cut;
    is_any_unknown |= figures[i].has_unknown;
  }
  if (is_any_cut) puts("+ cut by the period, so it may be longer");
  if (is_any_unknown) puts("? not known from the period and its lead-in");
}

int main(int argc, char **argv) {
  int count = argc - 1;
  if (count < 1) {
    fputs("usage: compare ROSTER...\n", stderr);
    return 2;
  }

  Figures figures[count];
  shiftsleep_Settings settings[count];
  int64_t minutes = 0;
  for (int i = 0; i < count; i++) {
    Roster roster = read_roster(argv[i + 1]);
    if (i > 0 && roster.end - roster.start != minutes) {
      refuse(roster.path, 0, "its period isn't as long as the first roster's, so their totals can't be compared");
    }
    minutes = roster.end - roster.start;

    shiftsleep_Heap heap = new_heap();
    shiftsleep_Report report = simulate(&roster, &heap);
    DaysOff days_off = simulate_days_off(&roster);
    Gaps gaps = find_gaps(&roster);
    printf("Roster %d: %s\n\n", i + 1, roster.path);
    print_chart(&roster, &report);
    print_setting_warnings(&roster.settings, days_off);
    print_findings(&roster, &report, &gaps);
    figures[i] = figures_of(&roster, &report, &gaps);
    settings[i] = roster.settings;
    free_gaps(&gaps);
    shiftsleep_free_heap(&heap);
    free_roster(&roster);
  }

  print_comparison(figures, count);
  print_differing_settings(settings, count);
  puts("\nThis is a model of an imagined worker, and says nothing about any real person.");
  return fflush(stdout) != 0 || ferror(stdout);
}
