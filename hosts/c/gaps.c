#include "gaps.h"
#include <stdlib.h>

enum { SHORT_GAP = 11 * 60, LONGEST_SPLIT_SHIFT = 13 * 60 };

// Returns an empty list, with room for a stretch for each commitment.
static Stretches new_stretches(const Roster *roster) {
  Stretches stretches = {.data = calloc(roster->count + 1, sizeof(Stretch))};
  if (!stretches.data) refuse(roster->path, 0, "out of memory");
  return stretches;
}

static int by_start(const void *a, const void *b) {
  const Stretch *first = a, *second = b;
  return (first->start > second->start) - (first->start < second->start);
}

static bool is_shift(const shiftsleep_Commitment *c) { return c->kind == shiftsleep_Kind_shift; }
static bool is_work(const shiftsleep_Commitment *c) { return is_shift(c) || c->kind == shiftsleep_Kind_call_out; }

// Returns the chosen commitments in order, joined where they touch or overlap. Unlike the report, this
// covers the time outside the period, and shows a shift that's under a call-out.
static Stretches joined(const Roster *roster, bool is_chosen(const shiftsleep_Commitment *)) {
  Stretches stretches = new_stretches(roster);
  size_t count = 0;
  for (size_t i = 0; i < roster->count; i++) {
    const shiftsleep_Commitment *c = &roster->commitments[i];
    if (is_chosen(c)) stretches.data[count++] = (Stretch){c->start, c->end};
  }
  qsort(stretches.data, count, sizeof(Stretch), by_start);

  for (size_t i = 0; i < count; i++) {
    Stretch next = stretches.data[i], *last = stretches.size ? &stretches.data[stretches.size - 1] : NULL;
    if (!last || last->end < next.start) stretches.data[stretches.size++] = next;
    else if (last->end < next.end) last->end = next.end;
  }
  return stretches;
}

static int by_minute(const void *key, const void *item) {
  const int64_t *minute = key;
  const Stretch *stretch = item;
  return (*minute >= stretch->end) - (*minute < stretch->start);
}

static bool covers(Stretches stretches, int64_t minute) {
  return bsearch(&minute, stretches.data, stretches.size, sizeof(Stretch), by_minute);
}

// A gap belongs to the period that has its last minute, so adjoining periods count it once.
static bool is_short_gap_of(const Roster *roster, Stretch gap) {
  return gap.end - gap.start < SHORT_GAP && roster->start < gap.end && gap.end <= roster->end;
}

Gaps find_gaps(const Roster *roster) {
  Stretches shifts = joined(roster, is_shift), work = joined(roster, is_work);
  Gaps gaps = {new_stretches(roster), new_stretches(roster)};

  for (size_t i = 1; i < shifts.size; i++) {
    Stretch before = shifts.data[i - 1], after = shifts.data[i], gap = {before.end, after.start};
    bool is_split_shift = after.end - before.start <= LONGEST_SPLIT_SHIFT;
    if (is_short_gap_of(roster, gap) && !is_split_shift) gaps.quick_returns.data[gaps.quick_returns.size++] = gap;
  }

  for (size_t i = 1; i < work.size; i++) {
    Stretch gap = {work.data[i - 1].end, work.data[i].start};
    bool is_between_shifts = covers(shifts, gap.start - 1) && covers(shifts, gap.end);
    if (is_short_gap_of(roster, gap) && !is_between_shifts) gaps.around_calls.data[gaps.around_calls.size++] = gap;
  }

  free(shifts.data);
  free(work.data);
  return gaps;
}

void free_gaps(Gaps *gaps) {
  free(gaps->quick_returns.data);
  free(gaps->around_calls.data);
}
