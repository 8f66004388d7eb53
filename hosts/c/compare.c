// Draws the modeled days of each roster file that it's given, and sets their totals side by side.
#include <stdio.h>
#include <stdlib.h>
#include "chart.h"
#include "findings.h"
#include "gaps.h"
#include "roster_file.h"
#include "settings.h"
#include "simulate.h"
#include "table.h"

int main(int argc, char **argv) {
  int count = argc - 1;
  if (count < 1) {
    fputs("usage: compare ROSTER...\n", stderr);
    return 2;
  }

  Column *columns = calloc(count, sizeof *columns);
  if (!columns) refuse(argv[1], 0, "out of memory");
  shiftsleep_Settings settings[count];
  int64_t minutes = 0;
  for (int i = 0; i < count; i++) {
    Roster roster = read_roster(argv[i + 1]);
    if (i > 0 && roster.end - roster.start != minutes) {
      refuse(roster.path, 0, "its period isn't as long as the first roster's, so their totals can't be compared");
    }
    minutes = roster.end - roster.start;

    shiftsleep_Heap heap = new_heap();
    shiftsleep_Report report = simulate(&roster, &heap);
    DaysOff days_off = simulate_days_off(&roster);
    Gaps gaps = find_gaps(&roster);
    printf("Roster %d: %s\n\n", i + 1, roster.path);
    print_chart(&roster, &report);
    print_setting_warnings(&roster.settings, days_off);
    print_findings(&roster, &report, &gaps);
    columns[i] = column_of(&roster, &report, &gaps);
    settings[i] = roster.settings;
    free_gaps(&gaps);
    shiftsleep_free_heap(&heap);
    free_roster(&roster);
  }

  print_table(columns, count);
  free(columns);
  print_differing_settings(settings, count);
  puts("\nThis is a model of an imagined worker, and says nothing about any real person.");
  return fflush(stdout) != 0 || ferror(stdout);
}
