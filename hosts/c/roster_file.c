#include "roster_file.h"
#include <ctype.h>
#include <errno.h>
#include <float.h>
#include <inttypes.h>
#include <stdio.h>
#include <stdlib.h>
#include <string.h>

typedef struct { double least, most; const char *text; } Range;

// The library's ranges. It stops a call that's outside one, but can't say which line was at fault.
static const Range level = {0, 1, "a number from 0 to 1"};
static const Range hours = {DBL_TRUE_MIN, DBL_MAX, "a finite number over 0"};
#define WHOLE(least, most) {least, most, "a whole number from " #least " to " #most}
static const Range minutes = WHOLE(0, 5258439360);
static const Range day_minutes = WHOLE(0, 1439);
static const Range percent = WHOLE(0, 100);
static const Range debt_days = WHOLE(1, 28);
static const Range nap_minutes = WHOLE(0, 240);
#undef WHOLE

// The last line to set each setting, or 0 if none does.
#define LINE(field, kind, range) long field;
typedef struct { EACH_SETTING(LINE) } SettingLines;
#undef LINE

typedef struct {
  Roster roster;
  SettingLines set_on;
  long line;
  size_t capacity;
  bool has_zone, has_period;
} Reader;

static const char blanks[] = " \t\r\n";

_Noreturn void refuse(const char *path, long line, const char *message) {
  if (line) fprintf(stderr, "%s:%ld: %s\n", path, line, message);
  else fprintf(stderr, "%s: %s\n", path, message);
  exit(1);
}

static void need(const Reader *reader, bool is_true, const char *message) {
  if (!is_true) refuse(reader->roster.path, reader->line, message);
}

static const char *next_word(const Reader *reader) {
  const char *word = strtok(NULL, blanks);
  need(reader, word, "the line is too short");
  return word;
}

// Refuses the line unless a number was read from it. The range is only for the message.
static void need_number(const Reader *reader, bool is_read, const char *name, Range range) {
  if (is_read) return;

  char message[128];
  snprintf(message, sizeof message, "expected %s for %s", range.text, name);
  refuse(reader->roster.path, reader->line, message);
}

static void need_in_range(const Reader *reader, long line, double value, const char *name, Range range) {
  if (range.least <= value && value <= range.most) return;

  char message[128];
  snprintf(message, sizeof message, "%s is out of range: it has to be %s", name, range.text);
  refuse(reader->roster.path, line, message);
}

static int64_t read_whole(const Reader *reader, const char *name, Range range) {
  char *rest;
  errno = 0;
  int64_t number = strtoll(next_word(reader), &rest, 10);
  need_number(reader, !*rest && !errno && number >= 0, name, range);
  return number;
}

static double read_real(const Reader *reader, const char *name, Range range) {
  char *rest;
  double number = strtod(next_word(reader), &rest);
  need_number(reader, !*rest, name, range);
  return number;
}

static int64_t read_margin(const Reader *reader) {
  int64_t margin = read_whole(reader, "a margin", minutes);
  need_in_range(reader, reader->line, margin, "a margin", minutes);
  return margin;
}

// Whether `word` has exactly this shape, in which a 0 stands for any digit.
static bool has_shape(const char *word, const char *shape) {
  for (; *shape; word++, shape++) {
    if (*shape == '0' ? !isdigit((unsigned char)*word) : *word != *shape) return false;
  }
  return !*word;
}

static int64_t read_time(const Reader *reader) {
  static const char *const problems[] = {
    [shiftsleep_TimeProblem_not_a_time] = "there's no such date or time",
    [shiftsleep_TimeProblem_skipped] = "the clocks skipped that time",
    [shiftsleep_TimeProblem_shown_twice] = "the clocks showed that time twice, so add a or b",
  };

  need(reader, reader->has_zone, "the zone has to come before any time");
  const char *word = next_word(reader);
  shiftsleep_WallTime wall = {0};
  if (has_shape(word, "0000-00-00T00:00a")) wall.showing = shiftsleep_Showing_first;
  else if (has_shape(word, "0000-00-00T00:00b")) wall.showing = shiftsleep_Showing_second;
  else need(reader, has_shape(word, "0000-00-00T00:00"), "expected a time such as 2027-10-25T06:30");
  sscanf(word, "%" SCNd64 "-%" SCNd64 "-%" SCNd64 "T%" SCNd64 ":%" SCNd64,
         &wall.year, &wall.month, &wall.day, &wall.hour, &wall.minute);

  shiftsleep_IntOrTimeProblem minute = shiftsleep_TimeZone_to_minute(&reader->roster.zone, &wall);
  if (minute.kind == shiftsleep_IntOrTimeProblem_failed) need(reader, false, problems[minute.failed]);
  return minute.ok;
}

static void read_zone(Reader *reader) {
  need(reader, !reader->has_zone, "there's already a zone");
  const char *name = next_word(reader);

  // A name that isn't UTF-8 stops the call.
  shiftsleep_TimeZoneOrTimeProblem zone;
  shiftsleep_TryStatus call = shiftsleep_try_TimeZone_new(NULL, (shiftsleep_Str){name, strlen(name)}, &zone);
  need(reader, call == shiftsleep_RETURNED && zone.kind == shiftsleep_TimeZoneOrTimeProblem_ok, "unknown time zone");
  reader->roster.zone = zone.ok;
  reader->has_zone = true;
}

static void read_period(Reader *reader) {
  need(reader, !reader->has_period, "there's already a period");
  reader->roster.start = read_time(reader);
  reader->roster.end = read_time(reader);
  reader->has_period = true;
}

static void read_setting(Reader *reader) {
  const char *name = next_word(reader);
#define SETTING(field, kind, range)                                   \
  if (!strcmp(name, #field)) {                                        \
    reader->roster.settings.field = read_##kind(reader, name, range); \
    reader->set_on.field = reader->line;                              \
    return;                                                           \
  }
  EACH_SETTING(SETTING)
#undef SETTING
  need(reader, false, "unknown setting");
}

// This waits for the end of the file, since a later line may put a setting right.
static void need_valid_settings(const Reader *reader) {
  const shiftsleep_Settings *settings = &reader->roster.settings;
  const SettingLines *set_on = &reader->set_on;
#define CHECK(field, kind, range) need_in_range(reader, set_on->field, settings->field, #field, range);
  EACH_SETTING(CHECK)
#undef CHECK

  if (settings->wake_at < settings->resume_at && settings->resume_at <= settings->fall_asleep_at) return;

  long last = set_on->wake_at > set_on->resume_at ? set_on->wake_at : set_on->resume_at;
  if (set_on->fall_asleep_at > last) last = set_on->fall_asleep_at;
  refuse(reader->roster.path, last, "wake_at must be under resume_at, which may be at most fall_asleep_at");
}

static void read_commitment(Reader *reader, shiftsleep_Kind kind) {
  Roster *roster = &reader->roster;
  if (roster->count == reader->capacity) {
    reader->capacity = reader->capacity * 2 + 16;
    roster->commitments = realloc(roster->commitments, reader->capacity * sizeof *roster->commitments);
    roster->lines = realloc(roster->lines, reader->capacity * sizeof *roster->lines);
    need(reader, roster->commitments && roster->lines, "out of memory");
  }

  shiftsleep_Commitment commitment = {.kind = kind};
  commitment.start = read_time(reader);
  commitment.end = read_time(reader);
  commitment.get_ready = read_margin(reader);
  commitment.travel_before = read_margin(reader);
  commitment.travel_after = read_margin(reader);
  commitment.wind_down = read_margin(reader);
  roster->lines[roster->count] = reader->line;
  roster->commitments[roster->count++] = commitment;
}

static void read_line(Reader *reader, char *line) {
  line[strcspn(line, "#")] = 0;
  const char *word = strtok(line, blanks);
  if (!word) return;

  if (!strcmp(word, "zone")) read_zone(reader);
  else if (!strcmp(word, "period")) read_period(reader);
  else if (!strcmp(word, "set")) read_setting(reader);
  else if (!strcmp(word, "shift")) read_commitment(reader, shiftsleep_Kind_shift);
  else if (!strcmp(word, "call_out")) read_commitment(reader, shiftsleep_Kind_call_out);
  else if (!strcmp(word, "duty")) read_commitment(reader, shiftsleep_Kind_duty);
  else if (!strcmp(word, "travel")) read_commitment(reader, shiftsleep_Kind_travel);
  else need(reader, false, "expected zone, period, set, shift, call_out, duty or travel");
  need(reader, !strtok(NULL, blanks), "the line is too long");
}

Roster read_roster(const char *path) {
  FILE *file = fopen(path, "r");
  if (!file) refuse(path, 0, strerror(errno));

  Reader reader = {.roster = {.path = path, .settings = shiftsleep_default_settings()}};
  char *line = NULL;
  size_t capacity = 0;
  for (ssize_t size; (size = getline(&line, &capacity, file)) >= 0;) {
    reader.line++;
    need(&reader, strlen(line) == (size_t)size, "this isn't plain text");
    read_line(&reader, line);
  }

  if (!feof(file)) refuse(path, 0, strerror(errno));
  if (!reader.has_period) refuse(path, 0, "there's no period");
  need_valid_settings(&reader);
  free(line);
  fclose(file);
  return reader.roster;
}

void free_roster(Roster *roster) {
  shiftsleep_drop_TimeZone(&roster->zone);
  free(roster->commitments);
  free(roster->lines);
}
