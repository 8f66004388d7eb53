#include "label.h"
#include <float.h>
#include <inttypes.h>
#include <stdio.h>
#include <stdlib.h>
#include <string.h>

Label whole_number(size_t number) {
  Label label;
  snprintf(label.text, sizeof label.text, "%zu", number);
  return label;
}

Label length(int64_t minutes) {
  Label label;
  snprintf(label.text, sizeof label.text, "%" PRId64 "h%02d", minutes / 60, (int)(minutes % 60));
  return label;
}

Label length_if_known(shiftsleep_IntOrNone minutes) {
  return minutes.is_some ? length(minutes.value) : (Label){"?"};
}

Label marked(Label label, const char *mark) {
  strncat(label.text, mark, sizeof label.text - strlen(label.text) - 1);
  return label;
}

// Multiplying by 100 rounds too, so that only says where to start looking.
Label rounded_down(double alertness) {
  int hundredths = (int)(alertness * 100) + 1;
  while (hundredths / 100.0 > alertness) hundredths--;

  Label label;
  snprintf(label.text, sizeof label.text, "%.2f", hundredths / 100.0);
  return label;
}

Label exact(double number) {
  if (number == 0) return (Label){"0"};  // That includes -0.

  Label label;
  for (int digits = DBL_DIG; digits <= DBL_DECIMAL_DIG; digits++) {
    snprintf(label.text, sizeof label.text, "%.*g", digits, number);
    if (strtod(label.text, NULL) == number) break;
  }
  return label;
}

Label date_and_time(const Roster *roster, int64_t minute) {
  static const char *const showings[] = {
    [shiftsleep_Showing_only] = " ", [shiftsleep_Showing_first] = "a", [shiftsleep_Showing_second] = "b",
  };

  shiftsleep_WallTime wall = shiftsleep_TimeZone_to_wall_time(&roster->zone, minute);
  Label label;
  snprintf(label.text, sizeof label.text, "%04d-%02d-%02d %02d:%02d%s", (int)wall.year, (int)wall.month,
           (int)wall.day, (int)wall.hour, (int)wall.minute, showings[wall.showing]);
  return label;
}
