// Lists what was found in one roster, under its chart.
#pragma once
#include "gaps.h"

void print_findings(const Roster *roster, const shiftsleep_Report *report, const Gaps *gaps);
