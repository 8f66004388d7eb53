// Draws the modeled days of each roster file that it's given, and sets their totals side by side.
#include <inttypes.h>
#include <stdio.h>
#include <stdlib.h>
#include "chart.h"
#include "gaps.h"
#include "label.h"
#include "roster_file.h"

// With this limit, a slip in a year gets a message and doesn't fill the machine's memory. It's room
// for about 80 years.
static const size_t memory_limit = (size_t)2 << 30;

enum {
  SLEEP, WORK, TRAVEL, DUTIES, LONGEST_REST, QUICK_RETURNS, GAPS_AROUND_CALLS, LOST, LOW, LOW_AT_WORK, LOW_IN_TRAVEL,
  FIGURES
};

static const char *const figure_names[FIGURES] = {
  [SLEEP] = "Sleep",
  [WORK] = "Work and call-outs",
  [TRAVEL] = "Travel",
  [DUTIES] = "Duties",
  [LONGEST_REST] = "Longest continuous rest",
  [QUICK_RETURNS] = "Returns in under 11 hours",
  [GAPS_AROUND_CALLS] = "Short gaps around calls",
  [LOST] = "Lost to clashes",
  [LOW] = "Low alertness",
  [LOW_AT_WORK] = "  at work",
  [LOW_IN_TRAVEL] = "  while traveling",
};

// Sleep before a spell is short if it's under either of these.
enum { SHORT_IN_24H = 5 * 60, SHORT_IN_48H = 12 * 60 };
enum { MOST_DEBT, ON_SHORT_SLEEP, LOWEST_ALERTNESS, LONGEST_AWAKE, WORK_FIGURES };

static const char *const work_figure_names[WORK_FIGURES] = {
  [MOST_DEBT] = "Most debt brought to work",
  [ON_SHORT_SLEEP] = "Work begun on short sleep",
  [LOWEST_ALERTNESS] = "Lowest alertness at work",
  [LONGEST_AWAKE] = "Longest awake by home",
};

typedef struct {
  int64_t of[FIGURES];
  Label of_work[WORK_FIGURES];  // These are text, since they may be unknown or missing.
  bool is_longest_rest_cut, is_spell_cut, has_unknown;
} Figures;

// The report belongs to `heap`.
static shiftsleep_Report simulate(const Roster *roster, shiftsleep_Heap *heap) {
  shiftsleep_Scenario scenario = {roster->start, roster->end, {roster->commitments, roster->count}};
  shiftsleep_ReportOrProblem result;
  if (shiftsleep_try_simulate(heap, &scenario, &roster->zone, &roster->settings, &result) != shiftsleep_RETURNED) {
    fprintf(stderr, "%s: with its lead-in, the period is too long (%s)\n", roster->path, shiftsleep_stopped());
    exit(1);
  }

  if (result.kind == shiftsleep_ReportOrProblem_ok) return result.ok;
  if (result.failed.kind == shiftsleep_Problem_empty_scenario) {
    refuse(roster->path, 0, "the period has to end after it starts");
  }
  refuse(roster->path, roster->lines[result.failed.empty_commitment], "it has to end after it starts");
}

enum { DAY = 24 * 60, MID_SLEEP_TOLERANCE = 15 };  // minutes

// Returns the time of day at the middle of the longest whole sleep in these days, or -1 if there's none.
static int64_t undisturbed_mid_sleep(const Roster *days_off, const shiftsleep_Report *report) {
  int64_t longest = 0, middle = -1;
  for (size_t i = 0; i < report->timeline.size; i++) {
    const shiftsleep_Span *span = &report->timeline.data[i];
    bool is_whole = days_off->start < span->start && span->end < days_off->end;
    if (span->activity == shiftsleep_Activity_asleep && is_whole && span->end - span->start > longest) {
      longest = span->end - span->start;
      middle = (span->start + span->end) / 2 % DAY;
    }
  }
  return middle;
}

// A `usual_mid_sleep` that's out of step with the other settings makes ordinary sleep pull the body clock.
static void check_usual_mid_sleep(const Roster *roster, int64_t found) {
  if (roster->settings.adaptation_percent == 0 || found < 0) return;

  int64_t usual = roster->settings.usual_mid_sleep, one_way = imaxabs(found - usual);
  if (one_way > MID_SLEEP_TOLERANCE && DAY - one_way > MID_SLEEP_TOLERANCE) {
    printf("Check setting  usual_mid_sleep is %" PRId64 ", but the other settings give %" PRId64 "\n", usual, found);
  }
}

// Debt that the settings cause by themselves mustn't be blamed on a roster.
static void check_sleep_need(const shiftsleep_Report *days_off) {
  int64_t most = 0;
  for (size_t i = 0; i < days_off->samples.size; i++) {
    if (days_off->samples.data[i].debt > most) most = days_off->samples.data[i].debt;
  }
  if (most > 0) printf("Check setting  sleep_need leaves a debt of up to %s with no commitments\n", length(most).text);
}

// Runs a roster's settings for two days with no commitments and no adaptation, and warns of what that shows.
static void check_settings(const Roster *roster) {
  Roster days_off = {
    .path = roster->path,
    .zone = shiftsleep_TimeZone_new((shiftsleep_Str){"UTC", 3}).ok,
    .settings = roster->settings,
    .start = 0,
    .end = 2 * DAY,
  };
  days_off.settings.adaptation_percent = 0;
  days_off.settings.lead_in = 28 * DAY;

  shiftsleep_Heap heap = {.limit = memory_limit};
  shiftsleep_Report report = simulate(&days_off, &heap);
  check_usual_mid_sleep(roster, undisturbed_mid_sleep(&days_off, &report));
  check_sleep_need(&report);
  shiftsleep_free_heap(&heap);
  free_roster(&days_off);
}

// Whether any of a commitment, from its nap or getting ready to winding down, is in the period or its lead-in.
static bool is_modeled(const Roster *roster, const shiftsleep_Commitment *c) {
  int64_t nap = shiftsleep_nap_before(c, &roster->zone, &roster->settings);
  return c->start - c->travel_before - c->get_ready - nap < roster->end &&
         c->end + c->travel_after + c->wind_down > roster->start - roster->settings.lead_in;
}

static void print_not_modeled(const Roster *roster) {
  bool has_any = false;
  for (size_t i = 0; i < roster->count; i++) {
    if (is_modeled(roster, &roster->commitments[i])) continue;

    long first = roster->lines[i], last = first;
    while (i + 1 < roster->count && roster->lines[i + 1] == last + 1 && !is_modeled(roster, &roster->commitments[i + 1])) {
      last = roster->lines[++i];
    }

    printf("%s%ld", has_any ? ", " : "Not modeled    outside the period and lead-in: line ", first);
    if (last > first) printf("-%ld", last);
    has_any = true;
  }
  if (has_any) putchar('\n');
}

// Lists each gap at its full length, but with only the travel and sleep that are in the period.
static void print_gaps(const Roster *roster, const shiftsleep_Report *report, Stretches gaps, const char *heading,
                       const char *description) {
  for (size_t i = 0; i < gaps.size; i++) {
    Stretch gap = gaps.data[i];
    bool began_earlier = gap.start < roster->start;
    int64_t travel = 0, sleep = 0;
    for (int64_t minute = began_earlier ? roster->start : gap.start; minute < gap.end; minute++) {
      shiftsleep_Activity activity = report->samples.data[minute - roster->start].activity;
      travel += activity == shiftsleep_Activity_travel;
      sleep += activity == shiftsleep_Activity_asleep;
    }

    printf("%-14s %s %s %s, with %s of travel and %s of sleep%s\n", heading, date_and_time(roster, gap.start).text,
           length(gap.end - gap.start).text, description, length(travel).text, length(sleep).text,
           began_earlier ? " since the period began" : "");
  }
}

static void print_spells(const Roster *roster, const shiftsleep_Report *report) {
  static const char row[] = "%-17s %10s  %12s  %6s  %6s  %16s  %13s\n";

  if (report->spells.size) printf(row, "Work", "Length", "Slept in 24h", "in 48h", "Debt", "Lowest alertness", "Awake by home");
  for (size_t i = 0; i < report->spells.size; i++) {
    const shiftsleep_Spell *spell = &report->spells.data[i];
    printf(row, date_and_time(roster, spell->start).text,
           marked(length(spell->end - spell->start), spell->end == roster->end ? "+" : "").text,
           length_if_known(spell->slept_in_24h).text, length_if_known(spell->slept_in_48h).text, length(spell->debt).text,
           rounded_down(spell->lowest_alertness).text, length_if_known(spell->awake_by_home).text);
  }
}

static void print_findings(const Roster *roster, const shiftsleep_Report *report, const Gaps *gaps) {
  check_settings(roster);
  print_not_modeled(roster);
  print_gaps(roster, report, gaps->quick_returns, "Quick return", "between shifts");
  print_gaps(roster, report, gaps->around_calls, "Cut by a call", "off");

  for (size_t i = 0; i < report->clashes.size; i++) {
    const shiftsleep_Clash *clash = &report->clashes.data[i];
    printf("Clash          %s line %ld loses %s, and %s of its travel\n",
           date_and_time(roster, roster->commitments[clash->commitment].start).text,
           roster->lines[clash->commitment], length(clash->minutes_lost).text, length(clash->travel_lost).text);
  }

  for (size_t i = 0; i < report->low_alertness.size; i++) {
    const shiftsleep_Period *low = &report->low_alertness.data[i];
    printf("Low alertness  %s %s, with %s at work and %s traveling\n", date_and_time(roster, low->start).text,
           length(low->end - low->start).text, length(low->minutes.work + low->minutes.call_out).text,
           length(low->minutes.travel).text);
  }

  print_spells(roster, report);
  putchar('\n');
}

// This goes by the minutes, since a spell that began before the period isn't listed.
static Label lowest_alertness_at_work(const shiftsleep_Report *report) {
  const shiftsleep_Sample *lowest = NULL;
  for (size_t i = 0; i < report->samples.size; i++) {
    const shiftsleep_Sample *sample = &report->samples.data[i];
    bool is_at_work = sample->activity == shiftsleep_Activity_work || sample->activity == shiftsleep_Activity_call_out;
    if (is_at_work && (!lowest || sample->alertness < lowest->alertness)) lowest = sample;
  }
  return lowest ? rounded_down(lowest->alertness) : (Label){"-"};
}

// `minutes` is the greatest of the known figures, or -1 if there are none.
static Label greatest(int64_t minutes, bool has_unknown) {
  if (minutes < 0) return has_unknown ? (Label){"?"} : (Label){"-"};
  return marked(length(minutes), has_unknown ? "?" : "");
}

static bool is_known_under(shiftsleep_IntOrNone minutes, int64_t limit) { return minutes.is_some && minutes.value < limit; }

static void add_work_figures(Figures *figures, const Roster *roster, const shiftsleep_Report *report) {
  int64_t most_debt = -1, on_short_sleep = 0, longest_awake = -1;
  bool is_sleep_unknown = false, is_awake_unknown = false;
  for (size_t i = 0; i < report->spells.size; i++) {
    const shiftsleep_Spell *spell = &report->spells.data[i];
    if (spell->debt > most_debt) most_debt = spell->debt;
    on_short_sleep += is_known_under(spell->slept_in_24h, SHORT_IN_24H) || is_known_under(spell->slept_in_48h, SHORT_IN_48H);
    is_sleep_unknown |= !spell->slept_in_24h.is_some || !spell->slept_in_48h.is_some;
    if (!spell->awake_by_home.is_some) is_awake_unknown = true;
    else if (spell->awake_by_home.value > longest_awake) longest_awake = spell->awake_by_home.value;
    figures->is_spell_cut |= spell->end == roster->end;
  }

  figures->of_work[MOST_DEBT] = greatest(most_debt, false);
  snprintf(figures->of_work[ON_SHORT_SLEEP].text, sizeof(Label), "%" PRId64 "%s", on_short_sleep, is_sleep_unknown ? "?" : "");
  figures->of_work[LOWEST_ALERTNESS] = lowest_alertness_at_work(report);
  figures->of_work[LONGEST_AWAKE] = greatest(longest_awake, is_awake_unknown);
  figures->has_unknown = is_sleep_unknown || is_awake_unknown;
}

static Figures figures_of(const Roster *roster, const shiftsleep_Report *report, const Gaps *gaps) {
  const shiftsleep_Totals *all = &report->minutes, *low = &report->low_alertness_minutes;
  Figures figures = {.of = {
    [SLEEP] = all->asleep,
    [WORK] = all->work + all->call_out,
    [TRAVEL] = all->travel,
    [DUTIES] = all->duty,
    [QUICK_RETURNS] = gaps->quick_returns.size,
    [GAPS_AROUND_CALLS] = gaps->around_calls.size,
    [LOST] = report->lost_to_clashes,
    [LOW_AT_WORK] = low->work + low->call_out,
    [LOW_IN_TRAVEL] = low->travel,
  }};

  for (size_t i = 0; i < report->rests.size; i++) {
    int64_t minutes = report->rests.data[i].end - report->rests.data[i].start;
    if (minutes > figures.of[LONGEST_REST]) figures.of[LONGEST_REST] = minutes;
  }
  for (size_t i = 0; i < report->rests.size; i++) {
    const shiftsleep_Period *rest = &report->rests.data[i];
    bool is_cut = rest->start == roster->start || rest->end == roster->end;
    if (is_cut && rest->end - rest->start == figures.of[LONGEST_REST]) figures.is_longest_rest_cut = true;
  }
  for (size_t i = 0; i < report->low_alertness.size; i++) {
    figures.of[LOW] += report->low_alertness.data[i].end - report->low_alertness.data[i].start;
  }
  add_work_figures(&figures, roster, report);
  return figures;
}

static void print_comparison(const Figures *figures, int count) {
  printf("%-26s", "Roster");
  for (int i = 0; i < count; i++) printf(" %9d", i + 1);
  putchar('\n');

  for (int row = 0; row < FIGURES; row++) {
    printf("%-26s", figure_names[row]);
    for (int i = 0; i < count; i++) {
      if (row == QUICK_RETURNS || row == GAPS_AROUND_CALLS) printf(" %9" PRId64, figures[i].of[row]);
      else if (row == LONGEST_REST && figures[i].is_longest_rest_cut) printf(" %8s+", length(figures[i].of[row]).text);
      else printf(" %9s", length(figures[i].of[row]).text);
    }
    putchar('\n');
  }

  for (int row = 0; row < WORK_FIGURES; row++) {
    printf("%-26s", work_figure_names[row]);
    for (int i = 0; i < count; i++) printf(" %9s", figures[i].of_work[row].text);
    putchar('\n');
  }

  bool is_any_cut = false, is_any_unknown = false;
  for (int i = 0; i < count; i++) {
    is_any_cut |= figures[i].is_longest_rest_cut || figures[i].is_spell_cut;
    is_any_unknown |= figures[i].has_unknown;
  }
  if (is_any_cut) puts("+ cut by the period, so it may be longer");
  if (is_any_unknown) puts("? not known from the period and its lead-in");
}

#define NAME(field, kind, range) #field,
static const char *const setting_names[] = {EACH_SETTING(NAME)};
#undef NAME

// Every whole number that the library accepts is exact as a double.
static double setting_value(const shiftsleep_Settings *settings, size_t row) {
#define VALUE(field, kind, range) settings->field,
  const double values[] = {EACH_SETTING(VALUE)};
#undef VALUE
  return values[row];
}

static void print_differing_settings(const shiftsleep_Settings *settings, int count) {
  bool has_heading = false;
  for (size_t row = 0; row < sizeof setting_names / sizeof *setting_names; row++) {
    bool differs = false;
    for (int i = 1; i < count; i++) differs |= setting_value(&settings[i], row) != setting_value(&settings[0], row);
    if (!differs) continue;

    if (!has_heading) puts("\nSettings that differ");
    has_heading = true;
    printf("%-26s", setting_names[row]);
    for (int i = 0; i < count; i++) printf(" %9s", exact(setting_value(&settings[i], row)).text);
    putchar('\n');
  }
}

int main(int argc, char **argv) {
  int count = argc - 1;
  if (count < 1) {
    fputs("usage: compare ROSTER...\n", stderr);
    return 2;
  }

  Figures figures[count];
  shiftsleep_Settings settings[count];
  int64_t minutes = 0;
  for (int i = 0; i < count; i++) {
    Roster roster = read_roster(argv[i + 1]);
    if (i > 0 && roster.end - roster.start != minutes) {
      refuse(roster.path, 0, "its period isn't as long as the first roster's, so their totals can't be compared");
    }
    minutes = roster.end - roster.start;

    shiftsleep_Heap heap = {.limit = memory_limit};
    shiftsleep_Report report = simulate(&roster, &heap);
    Gaps gaps = find_gaps(&roster);
    printf("Roster %d: %s\n\n", i + 1, roster.path);
    print_chart(&roster, &report);
    print_findings(&roster, &report, &gaps);
    figures[i] = figures_of(&roster, &report, &gaps);
    settings[i] = roster.settings;
    free_gaps(&gaps);
    shiftsleep_free_heap(&heap);
    free_roster(&roster);
  }

  print_comparison(figures, count);
  print_differing_settings(settings, count);
  puts("\nThis is a model of an imagined worker, and says nothing about any real person.");
  return fflush(stdout) != 0 || ferror(stdout);
}
