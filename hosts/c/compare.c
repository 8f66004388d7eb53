// Draws the modeled days of each roster file that it's given, and sets their totals side by side.
#include <float.h>
#include <inttypes.h>
#include <stdio.h>
#include <stdlib.h>
#include <string.h>
#include "roster_file.h"

// With this limit, a slip in a year gets a message and doesn't fill the machine's memory. It's room
// for about 80 years.
static const size_t memory_limit = (size_t)2 << 30;

// Which figures matter is for this tool to say, and not the library.
enum { SHORT_GAP = 11 * 60, LONGEST_SPLIT_SHIFT = 13 * 60 };
enum {
  SLEEP, WORK, TRAVEL, DUTIES, LONGEST_REST, QUICK_RETURNS, GAPS_AROUND_CALLS, LOST, LOW, LOW_AT_WORK, LOW_IN_TRAVEL,
  FIGURES
};

static const char *const figure_names[FIGURES] = {
  [SLEEP] = "Sleep",
  [WORK] = "Work and call-outs",
  [TRAVEL] = "Travel",
  [DUTIES] = "Duties",
  [LONGEST_REST] = "Longest continuous rest",
  [QUICK_RETURNS] = "Returns in under 11 hours",
  [GAPS_AROUND_CALLS] = "Short gaps around calls",
  [LOST] = "Lost to clashes",
  [LOW] = "Low alertness",
  [LOW_AT_WORK] = "  at work",
  [LOW_IN_TRAVEL] = "  while traveling",
};

// Sleep before a spell is short if it's under either of these.
enum { SHORT_IN_24H = 5 * 60, SHORT_IN_48H = 12 * 60 };
enum { MOST_DEBT, ON_SHORT_SLEEP, LOWEST_ALERTNESS, LONGEST_AWAKE, WORK_FIGURES };

static const char *const work_figure_names[WORK_FIGURES] = {
  [MOST_DEBT] = "Most debt brought to work",
  [ON_SHORT_SLEEP] = "Work begun on short sleep",
  [LOWEST_ALERTNESS] = "Lowest alertness at work",
  [LONGEST_AWAKE] = "Longest awake by home",
};

typedef struct { char text[32]; } Label;
typedef struct {
  int64_t of[FIGURES];
  Label of_work[WORK_FIGURES];  // These are text, since they may be unknown or missing.
  bool is_longest_rest_cut, is_spell_cut, has_unknown;
} Figures;

static Label length(int64_t minutes) {
  Label label;
  snprintf(label.text, sizeof label.text, "%" PRId64 "h%02d", minutes / 60, (int)(minutes % 60));
  return label;
}

static Label length_if_known(shiftsleep_IntOrNone minutes) {
  return minutes.is_some ? length(minutes.value) : (Label){"?"};
}

static Label marked(Label label, const char *mark) {
  strncat(label.text, mark, sizeof label.text - strlen(label.text) - 1);
  return label;
}

// Rounds down to hundredths. Multiplying by 100 rounds too, so that only says where to start looking.
static Label rounded_down(double alertness) {
  int hundredths = (int)(alertness * 100) + 1;
  while (hundredths / 100.0 > alertness) hundredths--;

  Label label;
  snprintf(label.text, sizeof label.text, "%.2f", hundredths / 100.0);
  return label;
}

// Uses enough digits to read back as the same number, so different ones never look alike.
static Label exact(double number) {
  if (number == 0) return (Label){"0"};  // That includes -0.

  Label label;
  for (int digits = DBL_DIG; digits <= DBL_DECIMAL_DIG; digits++) {
    snprintf(label.text, sizeof label.text, "%.*g", digits, number);
    if (strtod(label.text, NULL) == number) break;
  }
  return label;
}

static Label date_and_time(const Roster *roster, int64_t minute) {
  static const char *const showings[] = {
    [shiftsleep_Showing_only] = " ", [shiftsleep_Showing_first] = "a", [shiftsleep_Showing_second] = "b",
  };

  shiftsleep_WallTime wall = shiftsleep_TimeZone_to_wall_time(&roster->zone, minute);
  Label label;
  snprintf(label.text, sizeof label.text, "%04d-%02d-%02d %02d:%02d%s", (int)wall.year, (int)wall.month,
           (int)wall.day, (int)wall.hour, (int)wall.minute, showings[wall.showing]);
  return label;
}

// The report belongs to `heap`.
static shiftsleep_Report simulate(const Roster *roster, shiftsleep_Heap *heap) {
  shiftsleep_Scenario scenario = {roster->start, roster->end, {roster->commitments, roster->count}};
  shiftsleep_ReportOrProblem result;
  if (shiftsleep_try_simulate(heap, &scenario, &roster->zone, &roster->settings, &result) != shiftsleep_RETURNED) {
    fprintf(stderr, "%s: with its lead-in, the period is too long (%s)\n", roster->path, shiftsleep_stopped());
    exit(1);
  }

  if (result.kind == shiftsleep_ReportOrProblem_ok) return result.ok;
  if (result.failed.kind == shiftsleep_Problem_empty_scenario) {
    refuse(roster->path, 0, "the period has to end after it starts");
  }
  refuse(roster->path, roster->lines[result.failed.empty_commitment], "it has to end after it starts");
}

// The minutes from `start` up to but not including `end`.
typedef struct { int64_t start, end; } Stretch;
typedef struct { Stretch *data; size_t size; } Stretches;

// Returns an empty list, with room for a stretch for each commitment.
static Stretches new_stretches(const Roster *roster) {
  Stretches stretches = {.data = calloc(roster->count + 1, sizeof(Stretch))};
  if (!stretches.data) refuse(roster->path, 0, "out of memory");
  return stretches;
}

static int by_start(const void *a, const void *b) {
  const Stretch *first = a, *second = b;
  return (first->start > second->start) - (first->start < second->start);
}

static bool is_shift(const shiftsleep_Commitment *c) { return c->kind == shiftsleep_Kind_shift; }
static bool is_work(const shiftsleep_Commitment *c) { return is_shift(c) || c->kind == shiftsleep_Kind_call_out; }

// Returns the chosen commitments in order, joined where they touch or overlap. Unlike the report, this
// covers the time outside the period, and shows a shift that's under a call-out.
static Stretches spells_of(const Roster *roster, bool is_chosen(const shiftsleep_Commitment *)) {
  Stretches spells = new_stretches(roster);
  size_t count = 0;
  for (size_t i = 0; i < roster->count; i++) {
    const shiftsleep_Commitment *c = &roster->commitments[i];
    if (is_chosen(c)) spells.data[count++] = (Stretch){c->start, c->end};
  }
  qsort(spells.data, count, sizeof(Stretch), by_start);

  for (size_t i = 0; i < count; i++) {
    Stretch next = spells.data[i], *last = spells.size ? &spells.data[spells.size - 1] : NULL;
    if (!last || last->end < next.start) spells.data[spells.size++] = next;
    else if (last->end < next.end) last->end = next.end;
  }
  return spells;
}

static int by_minute(const void *key, const void *item) {
  const int64_t *minute = key;
  const Stretch *spell = item;
  return (*minute >= spell->end) - (*minute < spell->start);
}

static bool covers(Stretches spells, int64_t minute) {
  return bsearch(&minute, spells.data, spells.size, sizeof(Stretch), by_minute);
}

// A gap belongs to the period that has its last minute, so adjoining periods count it once.
static bool is_short_gap_of(const Roster *roster, Stretch gap) {
  return gap.end - gap.start < SHORT_GAP && roster->start < gap.end && gap.end <= roster->end;
}

typedef struct { Stretches quick_returns, around_calls; } Gaps;

static Gaps find_gaps(const Roster *roster) {
  Stretches shifts = spells_of(roster, is_shift), work = spells_of(roster, is_work);
  Gaps gaps = {new_stretches(roster), new_stretches(roster)};

  for (size_t i = 1; i < shifts.size; i++) {
    Stretch before = shifts.data[i - 1], after = shifts.data[i], gap = {before.end, after.start};
    bool is_split_shift = after.end - before.start <= LONGEST_SPLIT_SHIFT;
    if (is_short_gap_of(roster, gap) && !is_split_shift) gaps.quick_returns.data[gaps.quick_returns.size++] = gap;
  }

  for (size_t i = 1; i < work.size; i++) {
    Stretch gap = {work.data[i - 1].end, work.data[i].start};
    bool is_between_shifts = covers(shifts, gap.start - 1) && covers(shifts, gap.end);
    if (is_short_gap_of(roster, gap) && !is_between_shifts) gaps.around_calls.data[gaps.around_calls.size++] = gap;
  }

  free(shifts.data);
  free(work.data);
  return gaps;
}

static void free_gaps(Gaps *gaps) {
  free(gaps->quick_returns.data);
  free(gaps->around_calls.data);
}

enum { CELL = 20 };  // minutes

// Returns the local date as a number, which is greater for a later one.
static int64_t date_at(const Roster *roster, int64_t minute) {
  shiftsleep_WallTime wall = shiftsleep_TimeZone_to_wall_time(&roster->zone, minute);
  return wall.year * 10000 + wall.month * 100 + wall.day;
}

// Draws the day that has `start` in it, and returns where the next begins. Cells are in real time, so
// the row is longer or shorter when the clocks change. Each shows its most pressing activity, so
// that a short call isn't hidden.
static int64_t print_day(const Roster *roster, const shiftsleep_Report *report, int64_t start) {
  static const char letters[] = {
    [shiftsleep_Activity_asleep] = 'z', [shiftsleep_Activity_free] = '.',
    [shiftsleep_Activity_winding_down] = '-', [shiftsleep_Activity_getting_ready] = '+',
    [shiftsleep_Activity_duty] = 'D', [shiftsleep_Activity_travel] = 't',
    [shiftsleep_Activity_work] = 'W', [shiftsleep_Activity_call_out] = 'C',
  };

  shiftsleep_WallTime first = shiftsleep_TimeZone_to_wall_time(&roster->zone, start);
  int64_t midnight = start - first.hour * 60 - first.minute, end = start;

  // The day goes on if the clocks go back across midnight.
  int64_t date = date_at(roster, start);
  while (end < roster->end && date_at(roster, end) <= date) end++;

  printf("%.10s ", date_and_time(roster, start).text);
  for (int64_t cell = midnight; cell < end; cell += CELL) {
    int activity = -1;
    for (int64_t minute = cell < start ? start : cell; minute < cell + CELL && minute < end; minute++) {
      shiftsleep_Activity now = report->samples.data[minute - roster->start].activity;
      if (now > activity) activity = now;
    }
    putchar(activity < 0 ? ' ' : letters[activity]);
  }
  putchar('\n');
  return end;
}

static void print_chart(const Roster *roster, const shiftsleep_Report *report) {
  printf("%11s%s\n", "", "00       03       06       09       12       15       18       21");
  for (int64_t day = roster->start; day < roster->end;) day = print_day(roster, report, day);
  puts("z asleep  . free  + getting ready  - winding down  D duty  t travel  W work  C call-out\n");
}

enum { DAY = 24 * 60, MID_SLEEP_TOLERANCE = 15 };  // minutes

// Returns the time of day at the middle of the longest whole sleep in these days, or -1 if there's none.
static int64_t undisturbed_mid_sleep(const Roster *days_off, const shiftsleep_Report *report) {
  int64_t longest = 0, middle = -1;
  for (size_t i = 0; i < report->timeline.size; i++) {
    const shiftsleep_Span *span = &report->timeline.data[i];
    bool is_whole = days_off->start < span->start && span->end < days_off->end;
    if (span->activity == shiftsleep_Activity_asleep && is_whole && span->end - span->start > longest) {
      longest = span->end - span->start;
      middle = (span->start + span->end) / 2 % DAY;
    }
  }
  return middle;
}

// A `usual_mid_sleep` that's out of step with the other settings makes ordinary sleep pull the body clock.
static void check_usual_mid_sleep(const Roster *roster, int64_t found) {
  if (roster->settings.adaptation_percent == 0 || found < 0) return;

  int64_t usual = roster->settings.usual_mid_sleep, one_way = imaxabs(found - usual);
  if (one_way > MID_SLEEP_TOLERANCE && DAY - one_way > MID_SLEEP_TOLERANCE) {
    printf("Check setting  usual_mid_sleep is %" PRId64 ", but the other settings give %" PRId64 "\n", usual, found);
  }
}

// Debt that the settings cause by themselves mustn't be blamed on a roster.
static void check_sleep_need(const shiftsleep_Report *days_off) {
  int64_t most = 0;
  for (size_t i = 0; i < days_off->samples.size; i++) {
    if (days_off->samples.data[i].debt > most) most = days_off->samples.data[i].debt;
  }
  if (most > 0) printf("Check setting  sleep_need leaves a debt of up to %s with no commitments\n", length(most).text);
}

// Runs a roster's settings for two days with no commitments and no adaptation, and warns of what that shows.
static void check_settings(const Roster *roster) {
  Roster days_off = {
    .path = roster->path,
    .zone = shiftsleep_TimeZone_new((shiftsleep_Str){"UTC", 3}).ok,
    .settings = roster->settings,
    .start = 0,
    .end = 2 * DAY,
  };
  days_off.settings.adaptation_percent = 0;
  days_off.settings.lead_in = 28 * DAY;

  shiftsleep_Heap heap = {.limit = memory_limit};
  shiftsleep_Report report = simulate(&days_off, &heap);
  check_usual_mid_sleep(roster, undisturbed_mid_sleep(&days_off, &report));
  check_sleep_need(&report);
  shiftsleep_free_heap(&heap);
  free_roster(&days_off);
}

// Whether any of a commitment, from its nap or getting ready to winding down, is in the period or its lead-in.
static bool is_modeled(const Roster *roster, const shiftsleep_Commitment *c) {
  int64_t nap = shiftsleep_nap_before(c, &roster->zone, &roster->settings);
  return c->start - c->travel_before - c->get_ready - nap < roster->end &&
         c->end + c->travel_after + c->wind_down > roster->start - roster->settings.lead_in;
}

static void print_not_modeled(const Roster *roster) {
  bool has_any = false;
  for (size_t i = 0; i < roster->count; i++) {
    if (is_modeled(roster, &roster->commitments[i])) continue;

    long first = roster->lines[i], last = first;
    while (i + 1 < roster->count && roster->lines[i + 1] == last + 1 && !is_modeled(roster, &roster->commitments[i + 1])) {
      last = roster->lines[++i];
    }

    printf("%s%ld", has_any ? ", " : "Not modeled    outside the period and lead-in: line ", first);
    if (last > first) printf("-%ld", last);
    has_any = true;
  }
  if (has_any) putchar('\n');
}

// Lists each gap at its full length, but with only the travel and sleep that are in the period.
static void print_gaps(const Roster *roster, const shiftsleep_Report *report, Stretches gaps, const char *heading,
                       const char *description) {
  for (size_t i = 0; i < gaps.size; i++) {
    Stretch gap = gaps.data[i];
    bool began_earlier = gap.start < roster->start;
    int64_t travel = 0, sleep = 0;
    for (int64_t minute = began_earlier ? roster->start : gap.start; minute < gap.end; minute++) {
      shiftsleep_Activity activity = report->samples.data[minute - roster->start].activity;
      travel += activity == shiftsleep_Activity_travel;
      sleep += activity == shiftsleep_Activity_asleep;
    }

    printf("%-14s %s %s %s, with %s of travel and %s of sleep%s\n", heading, date_and_time(roster, gap.start).text,
           length(gap.end - gap.start).text, description, length(travel).text, length(sleep).text,
           began_earlier ? " since the period began" : "");
  }
}

static void print_spells(const Roster *roster, const shiftsleep_Report *report) {
  static const char row[] = "%-17s %10s  %12s  %6s  %6s  %16s  %13s\n";

  if (report->spells.size) printf(row, "Work", "Length", "Slept in 24h", "in 48h", "Debt", "Lowest alertness", "Awake by home");
  for (size_t i = 0; i < report->spells.size; i++) {
    const shiftsleep_Spell *spell = &report->spells.data[i];
    printf(row, date_and_time(roster, spell->start).text,
           marked(length(spell->end - spell->start), spell->end == roster->end ? "+" : "").text,
           length_if_known(spell->slept_in_24h).text, length_if_known(spell->slept_in_48h).text, length(spell->debt).text,
           rounded_down(spell->lowest_alertness).text, length_if_known(spell->awake_by_home).text);
  }
}

static void print_findings(const Roster *roster, const shiftsleep_Report *report, const Gaps *gaps) {
  check_settings(roster);
  print_not_modeled(roster);
  print_gaps(roster, report, gaps->quick_returns, "Quick return", "between shifts");
  print_gaps(roster, report, gaps->around_calls, "Cut by a call", "off");

  for (size_t i = 0; i < report->clashes.size; i++) {
    const shiftsleep_Clash *clash = &report->clashes.data[i];
    printf("Clash          %s line %ld loses %s, and %s of its travel\n",
           date_and_time(roster, roster->commitments[clash->commitment].start).text,
           roster->lines[clash->commitment], length(clash->minutes_lost).text, length(clash->travel_lost).text);
  }

  for (size_t i = 0; i < report->low_alertness.size; i++) {
    const shiftsleep_Period *low = &report->low_alertness.data[i];
    printf("Low alertness  %s %s, with %s at work and %s traveling\n", date_and_time(roster, low->start).text,
           length(low->end - low->start).text, length(low->minutes.work + low->minutes.call_out).text,
           length(low->minutes.travel).text);
  }

  print_spells(roster, report);
  putchar('\n');
}

// This goes by the minutes, since a spell that began before the period isn't listed.
static Label lowest_alertness_at_work(const shiftsleep_Report *report) {
  const shiftsleep_Sample *lowest = NULL;
  for (size_t i = 0; i < report->samples.size; i++) {
    const shiftsleep_Sample *sample = &report->samples.data[i];
    bool is_at_work = sample->activity == shiftsleep_Activity_work || sample->activity == shiftsleep_Activity_call_out;
    if (is_at_work && (!lowest || sample->alertness < lowest->alertness)) lowest = sample;
  }
  return lowest ? rounded_down(lowest->alertness) : (Label){"-"};
}

// `minutes` is the greatest of the known figures, or -1 if there are none.
static Label greatest(int64_t minutes, bool has_unknown) {
  if (minutes < 0) return has_unknown ? (Label){"?"} : (Label){"-"};
  return marked(length(minutes), has_unknown ? "?" : "");
}

static bool is_known_under(shiftsleep_IntOrNone minutes, int64_t limit) { return minutes.is_some && minutes.value < limit; }

static void add_work_figures(Figures *figures, const Roster *roster, const shiftsleep_Report *report) {
  int64_t most_debt = -1, on_short_sleep = 0, longest_awake = -1;
  bool is_sleep_unknown = false, is_awake_unknown = false;
  for (size_t i = 0; i < report->spells.size; i++) {
    const shiftsleep_Spell *spell = &report->spells.data[i];
    if (spell->debt > most_debt) most_debt = spell->debt;
    on_short_sleep += is_known_under(spell->slept_in_24h, SHORT_IN_24H) || is_known_under(spell->slept_in_48h, SHORT_IN_48H);
    is_sleep_unknown |= !spell->slept_in_24h.is_some || !spell->slept_in_48h.is_some;
    if (!spell->awake_by_home.is_some) is_awake_unknown = true;
    else if (spell->awake_by_home.value > longest_awake) longest_awake = spell->awake_by_home.value;
    figures->is_spell_cut |= spell->end == roster->end;
  }

  figures->of_work[MOST_DEBT] = greatest(most_debt, false);
  snprintf(figures->of_work[ON_SHORT_SLEEP].text, sizeof(Label), "%" PRId64 "%s", on_short_sleep, is_sleep_unknown ? "?" : "");
  figures->of_work[LOWEST_ALERTNESS] = lowest_alertness_at_work(report);
  figures->of_work[LONGEST_AWAKE] = greatest(longest_awake, is_awake_unknown);
  figures->has_unknown = is_sleep_unknown || is_awake_unknown;
}

static Figures figures_of(const Roster *roster, const shiftsleep_Report *report, const Gaps *gaps) {
  const shiftsleep_Totals *all = &report->minutes, *low = &report->low_alertness_minutes;
  Figures figures = {.of = {
    [SLEEP] = all->asleep,
    [WORK] = all->work + all->call_out,
    [TRAVEL] = all->travel,
    [DUTIES] = all->duty,
    [QUICK_RETURNS] = gaps->quick_returns.size,
    [GAPS_AROUND_CALLS] = gaps->around_calls.size,
    [LOST] = report->lost_to_clashes,
    [LOW_AT_WORK] = low->work + low->call_out,
    [LOW_IN_TRAVEL] = low->travel,
  }};

  for (size_t i = 0; i < report->rests.size; i++) {
    int64_t minutes = report->rests.data[i].end - report->rests.data[i].start;
    if (minutes > figures.of[LONGEST_REST]) figures.of[LONGEST_REST] = minutes;
  }
  for (size_t i = 0; i < report->rests.size; i++) {
    const shiftsleep_Period *rest = &report->rests.data[i];
    bool is_cut = rest->start == roster->start || rest->end == roster->end;
    if (is_cut && rest->end - rest->start == figures.of[LONGEST_REST]) figures.is_longest_rest_cut = true;
  }
  for (size_t i = 0; i < report->low_alertness.size; i++) {
    figures.of[LOW] += report->low_alertness.data[i].end - report->low_alertness.data[i].start;
  }
  add_work_figures(&figures, roster, report);
  return figures;
}

static void print_comparison(const Figures *figures, int count) {
  printf("%-26s", "Roster");
  for (int i = 0; i < count; i++) printf(" %9d", i + 1);
  putchar('\n');

  for (int row = 0; row < FIGURES; row++) {
    printf("%-26s", figure_names[row]);
    for (int i = 0; i < count; i++) {
      if (row == QUICK_RETURNS || row == GAPS_AROUND_CALLS) printf(" %9" PRId64, figures[i].of[row]);
      else if (row == LONGEST_REST && figures[i].is_longest_rest_cut) printf(" %8s+", length(figures[i].of[row]).text);
      else printf(" %9s", length(figures[i].of[row]).text);
    }
    putchar('\n');
  }

  for (int row = 0; row < WORK_FIGURES; row++) {
    printf("%-26s", work_figure_names[row]);
    for (int i = 0; i < count; i++) printf(" %9s", figures[i].of_work[row].text);
    putchar('\n');
  }

  bool is_any_cut = false, is_any_unknown = false;
  for (int i = 0; i < count; i++) {
    is_any_cut |= figures[i].is_longest_rest_cut || figures[i].is_spell_cut;
    is_any_unknown |= figures[i].has_unknown;
  }
  if (is_any_cut) puts("+ cut by the period, so it may be longer");
  if (is_any_unknown) puts("? not known from the period and its lead-in");
}

#define NAME(field, kind, range) #field,
static const char *const setting_names[] = {EACH_SETTING(NAME)};
#undef NAME

// Every whole number that the library accepts is exact as a double.
static double setting_value(const shiftsleep_Settings *settings, size_t row) {
#define VALUE(field, kind, range) settings->field,
  const double values[] = {EACH_SETTING(VALUE)};
#undef VALUE
  return values[row];
}

static void print_differing_settings(const shiftsleep_Settings *settings, int count) {
  bool has_heading = false;
  for (size_t row = 0; row < sizeof setting_names / sizeof *setting_names; row++) {
    bool differs = false;
    for (int i = 1; i < count; i++) differs |= setting_value(&settings[i], row) != setting_value(&settings[0], row);
    if (!differs) continue;

    if (!has_heading) puts("\nSettings that differ");
    has_heading = true;
    printf("%-26s", setting_names[row]);
    for (int i = 0; i < count; i++) printf(" %9s", exact(setting_value(&settings[i], row)).text);
    putchar('\n');
  }
}

int main(int argc, char **argv) {
  int count = argc - 1;
  if (count < 1) {
    fputs("usage: compare ROSTER...\n", stderr);
    return 2;
  }

  Figures figures[count];
  shiftsleep_Settings settings[count];
  int64_t minutes = 0;
  for (int i = 0; i < count; i++) {
    Roster roster = read_roster(argv[i + 1]);
    if (i > 0 && roster.end - roster.start != minutes) {
      refuse(roster.path, 0, "its period isn't as long as the first roster's, so their totals can't be compared");
    }
    minutes = roster.end - roster.start;

    shiftsleep_Heap heap = {.limit = memory_limit};
    shiftsleep_Report report = simulate(&roster, &heap);
    Gaps gaps = find_gaps(&roster);
    printf("Roster %d: %s\n\n", i + 1, roster.path);
    print_chart(&roster, &report);
    print_findings(&roster, &report, &gaps);
    figures[i] = figures_of(&roster, &report, &gaps);
    settings[i] = roster.settings;
    free_gaps(&gaps);
    shiftsleep_free_heap(&heap);
    free_roster(&roster);
  }

  print_comparison(figures, count);
  print_differing_settings(settings, count);
  puts("\nThis is a model of an imagined worker, and says nothing about any real person.");
  return fflush(stdout) != 0 || ferror(stdout);
}
