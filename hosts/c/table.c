#include "table.h"
#include <stdio.h>
#include <string.h>

// Sleep before a spell is short if it's under either of these.
enum { SHORT_IN_24H = 5 * 60, SHORT_IN_48H = 12 * 60 };

static Label longest_rest(const Roster *roster, const shiftsleep_Report *report) {
  int64_t longest = 0, longest_cut = -1;
  for (size_t i = 0; i < report->rests.size; i++) {
    const shiftsleep_Period *rest = &report->rests.data[i];
    int64_t minutes = rest->end - rest->start;
    bool is_cut = rest->start == roster->start || rest->end == roster->end;
    if (minutes > longest) longest = minutes;
    if (is_cut && minutes > longest_cut) longest_cut = minutes;
  }
  return marked(length(longest), longest_cut == longest ? "+" : "");
}

static Label total_length(shiftsleep_PeriodList periods) {
  int64_t minutes = 0;
  for (size_t i = 0; i < periods.size; i++) minutes += periods.data[i].end - periods.data[i].start;
  return length(minutes);
}

// `minutes` is the greatest of the known figures, or -1 if there are none.
static Label greatest(int64_t minutes, bool has_unknown) {
  if (minutes < 0) return has_unknown ? (Label){"?"} : (Label){"-"};
  return marked(length(minutes), has_unknown ? "?" : "");
}

static Label most_debt_at_work(shiftsleep_SpellList spells) {
  int64_t most = -1;
  for (size_t i = 0; i < spells.size; i++) {
    if (spells.data[i].debt > most) most = spells.data[i].debt;
  }
  return greatest(most, false);
}

static bool is_known_under(shiftsleep_IntOrNone minutes, int64_t limit) { return minutes.is_some && minutes.value < limit; }

static Label begun_on_short_sleep(shiftsleep_SpellList spells) {
  size_t count = 0;
  bool has_unknown = false;
  for (size_t i = 0; i < spells.size; i++) {
    const shiftsleep_Spell *spell = &spells.data[i];
    count += is_known_under(spell->slept_in_24h, SHORT_IN_24H) || is_known_under(spell->slept_in_48h, SHORT_IN_48H);
    has_unknown |= !spell->slept_in_24h.is_some || !spell->slept_in_48h.is_some;
  }
  return marked(whole_number(count), has_unknown ? "?" : "");
}

// This goes by the minutes, since a spell that began before the period isn't listed.
static Label lowest_alertness_at_work(shiftsleep_SampleList samples) {
  const shiftsleep_Sample *lowest = NULL;
  for (size_t i = 0; i < samples.size; i++) {
    const shiftsleep_Sample *sample = &samples.data[i];
    bool is_at_work = sample->activity == shiftsleep_Activity_work || sample->activity == shiftsleep_Activity_call_out;
    if (is_at_work && (!lowest || sample->alertness < lowest->alertness)) lowest = sample;
  }
  return lowest ? rounded_down(lowest->alertness) : (Label){"-"};
}

static Label longest_awake_by_home(shiftsleep_SpellList spells) {
  int64_t longest = -1;
  bool has_unknown = false;
  for (size_t i = 0; i < spells.size; i++) {
    shiftsleep_IntOrNone awake = spells.data[i].awake_by_home;
    if (!awake.is_some) has_unknown = true;
    else if (awake.value > longest) longest = awake.value;
  }
  return greatest(longest, has_unknown);
}

Column column_of(const Roster *roster, const shiftsleep_Report *report, const Gaps *gaps) {
  const shiftsleep_Totals *all = &report->minutes, *low = &report->low_alertness_minutes;
  const shiftsleep_SpellList spells = report->spells;
  const Row rows[] = {
    {"Sleep", length(all->asleep)},
    {"Work and call-outs", length(all->work + all->call_out)},
    {"Travel", length(all->travel)},
    {"Duties", length(all->duty)},
    {"Longest continuous rest", longest_rest(roster, report)},
    {"Returns in under 11 hours", whole_number(gaps->quick_returns.size)},
    {"Short gaps around calls", whole_number(gaps->around_calls.size)},
    {"Lost to clashes", length(report->lost_to_clashes)},
    {"Low alertness", total_length(report->low_alertness)},
    {"  at work", length(low->work + low->call_out)},
    {"  while traveling", length(low->travel)},
    {"Most debt brought to work", most_debt_at_work(spells)},
    {"Work begun on short sleep", begun_on_short_sleep(spells)},
    {"Lowest alertness at work", lowest_alertness_at_work(report->samples)},
    {"Longest awake by home", longest_awake_by_home(spells)},
  };

  Column column = {.has_cut_spell = spells.size && spells.data[spells.size - 1].end == roster->end};
  _Static_assert(sizeof rows == sizeof column.rows, "ROWS has to be the number of rows");
  memcpy(column.rows, rows, sizeof rows);
  return column;
}

static bool has_mark(const Column *column, char mark) {
  for (int row = 0; row < ROWS; row++) {
    if (strchr(column->rows[row].figure.text, mark)) return true;
  }
  return false;
}

void print_table(const Column *columns, int count) {
  printf("%-26s", "Roster");
  for (int i = 0; i < count; i++) printf(" %9d", i + 1);
  putchar('\n');

  for (int row = 0; row < ROWS; row++) {
    printf("%-26s", columns[0].rows[row].name);
    for (int i = 0; i < count; i++) printf(" %9s", columns[i].rows[row].figure.text);
    putchar('\n');
  }

  bool is_any_cut = false, is_any_unknown = false;
  for (int i = 0; i < count; i++) {
    is_any_cut |= has_mark(&columns[i], '+') || columns[i].has_cut_spell;
    is_any_unknown |= has_mark(&columns[i], '?');
  }
  if (is_any_cut) puts("+ cut by the period, so it may be longer");
  if (is_any_unknown) puts("? not known from the period and its lead-in");
}
