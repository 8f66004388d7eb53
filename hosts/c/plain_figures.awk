# Draws a roster from `seed` into the file `roster`, and prints the quick returns and the lost time that
# the caller should find. It works them out a minute at a time. Minutes count from 1 June 2027, in UTC.

# This gives the same numbers in every awk.
function below(n) { seed = (seed * 48271) % 2147483647; return seed % n }

# Times cluster around whole hours, so that they often tie or miss by a minute.
function near_hour(hours) { return 60 * (1 + below(hours)) + (below(2) ? 0 : below(3) - 1) }

function time_of(minute, separator) {
  return sprintf("2027-06-%02d%s%02d:%02d", 1 + minute / 1440, separator, minute % 1440 / 60, minute % 60)
}

function hours_of(minutes) { return sprintf("%dh%02d", minutes / 60, minutes % 60) }

function ask(kind, from, to) { while (from < to) asked[kind, from++] = 1 }

function draw_commitment(  kind, from, to, there, back) {
  kind = kinds[1 + below(4)]
  from = 120 + near_hour(60)
  to = from + near_hour(8)
  there = 30 * below(3)
  back = 30 * below(3)
  print kind, time_of(from, "T"), time_of(to, "T"), below(60), there, back, below(60) > roster
  ask("travel", from - there, from)
  ask(kind, from, to)
  ask("travel", to, to + back)
}

# Finds every quick return in the whole roster, and keeps those whose last minute is in the period.
function print_quick_returns(  minute, left, count) {
  for (minute = 0; minute < 4 * 1440; minute++) {
    if (!asked["shift", minute] && !asked["call_out", minute]) continue
    if (left && left < minute && minute - left < 660 && start < minute && minute <= end) {
      print "Quick return", time_of(left, " "), hours_of(minute - left), "off"
      count++
    }
    left = minute + 1
  }
  print "Returns in under 11 hours", count + 0
}

# A minute goes to one of the things that are asked of it, and the others lose it.
function print_lost(  minute, k, wanted, lost) {
  for (minute = start; minute < end; minute++) {
    wanted = 0
    for (k in kinds) wanted += asked[kinds[k], minute]
    if (wanted > 1) lost += wanted - 1
  }
  print "Lost to clashes", hours_of(lost)
}

BEGIN {
  split("duty travel shift call_out", kinds)
  start = 720 + near_hour(24)
  end = start + near_hour(30)
  print "zone UTC\nperiod", time_of(start, "T"), time_of(end, "T") > roster
  for (n = below(16); n > 0; n--) draw_commitment()
  print_quick_returns()
  print_lost()
}
