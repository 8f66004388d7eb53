// Tests that each word of a roster file reaches its own field. Its argument is a file to write.
#include "support/expect.h"
#include "roster_file.h"

static const char *path;

static Roster roster_of(const char *text) {
  FILE *file = fopen(path, "w");
  EXPECT(file && fputs(text, file) >= 0 && fclose(file) == 0);
  return read_roster(path);
}

static void commitments_keep_their_kinds_and_columns(void) {
  Roster roster = roster_of(
    "zone America/St_Johns\n"
    "period   1970-01-01T00:00 1970-01-02T00:00\n"
    "shift    1970-01-01T01:00 1970-01-01T01:30 10 11 12 13\n"
    "call_out 1970-01-01T02:00 1970-01-01T02:30 20 21 22 23  # A comment.\n"
    "duty     1970-01-01T03:00 1970-01-01T03:30 30 31 32 33\r\n"
    "travel   1970-01-01T04:00 1970-01-01T04:30 40 41 42 43");

  const int64_t midnight = 210;  // The zone is three and a half hours behind UTC.
  const shiftsleep_Kind kinds[] = {
    shiftsleep_Kind_shift, shiftsleep_Kind_call_out, shiftsleep_Kind_duty, shiftsleep_Kind_travel,
  };

  EXPECT(roster.start == midnight && roster.end == midnight + 1440 && roster.count == 4);
  for (int n = 1; n <= 4; n++) {
    shiftsleep_Commitment c = roster.commitments[n - 1];
    EXPECT(c.kind == kinds[n - 1] && roster.lines[n - 1] == n + 2);
    EXPECT(c.start == midnight + n * 60 && c.end == c.start + 30);
    EXPECT(c.get_ready == n * 10 && c.travel_before == n * 10 + 1);
    EXPECT(c.travel_after == n * 10 + 2 && c.wind_down == n * 10 + 3);
  }
  free_roster(&roster);
}

static void every_setting_is_read(void) {
  Roster roster = roster_of(
    "zone UTC\nperiod 1970-01-01T00:00 1970-01-02T00:00\n"
    "set lead_in 1\nset resume_within 2\nset low_point 3\nset usual_mid_sleep 4\n"
    "set adaptation_percent 5\nset sleep_memory 6\nset max_delay_per_day 7\nset max_advance_per_day 8\n"
    "set starting_pressure 0.01\nset pressure_rise 0.02\nset pressure_fall 0.03\n"
    "set wake_at 0.04\nset resume_at 0.05\nset fall_asleep_at 0.06\nset grogginess 0.07\n"
    "set grogginess_fade 0.08\nset low_alertness_below 0.09\nset rhythm_strength 0.11\n"
    "set sleep_need 9\nset debt_days 10\nset debt_effect 0.12\nset nap_length 11\n");

  shiftsleep_Settings s = roster.settings;
  EXPECT(s.lead_in == 1 && s.resume_within == 2 && s.low_point == 3 && s.usual_mid_sleep == 4);
  EXPECT(s.adaptation_percent == 5 && s.sleep_memory == 6 && s.max_delay_per_day == 7 && s.max_advance_per_day == 8);
  EXPECT(s.starting_pressure == 0.01 && s.pressure_rise == 0.02 && s.pressure_fall == 0.03);
  EXPECT(s.wake_at == 0.04 && s.resume_at == 0.05 && s.fall_asleep_at == 0.06 && s.grogginess == 0.07);
  EXPECT(s.grogginess_fade == 0.08 && s.low_alertness_below == 0.09 && s.rhythm_strength == 0.11);
  EXPECT(s.sleep_need == 9 && s.debt_days == 10 && s.debt_effect == 0.12 && s.nap_length == 11);
  free_roster(&roster);
}

int main(int argc, char **argv) {
  EXPECT(argc == 2);
  path = argv[1];
  commitments_keep_their_kinds_and_columns();
  every_setting_is_read();
}
