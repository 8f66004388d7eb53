// Draws a report as a row of letters for each date.
#pragma once
#include "roster_file.h"

void print_chart(const Roster *roster, const shiftsleep_Report *report);
