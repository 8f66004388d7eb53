# Draws a roster from `seed` into the file `roster`, and prints the findings and figures that the caller
# should give. It works them out a minute at a time. Minutes count from 1 June 2027, in UTC. Each
# commitment's kind is one of the words in `mix`.

# This gives the same numbers in every awk.
function below(n) { seed = (seed * 48271) % 2147483647; return seed % n }

# Times cluster around whole hours, so that they often tie or miss by a minute.
function near_hour(hours) { return 60 * (1 + below(hours)) + (below(2) ? 0 : below(3) - 1) }

function time_of(minute, separator) {
  return sprintf("2027-06-%02d%s%02d:%02d", 1 + minute / 1440, separator, minute % 1440 / 60, minute % 60)
}

function hours_of(minutes) { return sprintf("%dh%02d", minutes / 60, minutes % 60) }

function ask(kind, from, to) { while (from < to) asked[kind, from++] = 1 }

function draw_commitment(line,  kind, from, to, there, back, ready, wind_down, minute, hour) {
  kind = choices[1 + below(choice_count)]
  from = 120 + near_hour(60)
  to = from + near_hour(8)
  there = 30 * below(3)
  back = 30 * below(3)
  ready = below(60)
  wind_down = below(60)
  print kind, time_of(from, "T"), time_of(to, "T"), ready, there, back, wind_down > roster
  for (minute = from - there - ready; minute < to + back + wind_down; minute++) has_minute[line, minute] = is_taken[minute] = 1
  hour = int(from / 60) % 24
  if (kind == "shift" && (hour >= 18 || hour <= 1) && to - from >= 360) up_for_night[line] = from - there - ready
  ask("travel", from - there, from)
  ask(kind, from, to)
  if (kind == "travel") ask("needed travel", from, to)
  ask("travel", to, to + back)
  is_work_line[line] = kind == "shift" || kind == "call_out"
  sets_off[line] = from - there; arrives[line] = from; leaves[line] = to; is_home[line] = to + back
  if (is_work_line[line] && there) has_journey_to[from] = 1
  if (is_work_line[line] && back) has_journey_from[to] = 1
}

function list_not_modeled(  line, minute, is_missed, listed) {
  for (line in up_for_night) for (minute = 1; minute <= nap_length; minute++) has_minute[line, up_for_night[line] - minute] = 1
  for (line = 3; line <= last_line; line++) {
    is_missed[line] = 1
    for (minute = start - lead_in; minute < end; minute++) if ((line, minute) in has_minute) is_missed[line] = 0
  }
  for (line = 3; line <= last_line; line++) {
    if (is_missed[line] && !is_missed[line - 1]) listed = listed ", " line
    else if (is_missed[line] && !is_missed[line + 1]) listed = listed "-" line
  }
  if (listed) print "Not modeled outside the period and lead-in: line", substr(listed, 3)
}

function is_shift(minute) { return asked["shift", minute] }
function is_work(minute) { return is_shift(minute) || asked["call_out", minute] }

# Lists a gap if its last minute is in the period, and returns whether it did.
function list_gap(heading, from, to, what,  minute, travel) {
  if (to - 1 < start || to - 1 >= end) return 0
  for (minute = from; minute < to; minute++) travel += minute >= start && asked["travel", minute] && !is_work(minute)
  print heading, time_of(from, " "), hours_of(to - from), what ", with", hours_of(travel), "of travel"
  return 1
}

# Goes forward from the end of each shift in the whole roster. It never looks at a call-out.
function list_quick_returns(  left, back, first, last, count) {
  for (left = 1; left < 4 * 1440; left++) {
    if (!is_shift(left - 1) || is_shift(left)) continue
    for (back = left; back < left + 660 && !is_shift(back);) back++
    for (first = left; is_shift(first - 1);) first--
    for (last = back; is_shift(last);) last++
    if (back - left < 660 && last - first > 780) count += list_gap("Quick return", left, back, "between shifts")
  }
  return count + 0
}

function list_gaps_around_calls(  left, back, count) {
  for (left = 1; left < 4 * 1440; left++) {
    if (!is_work(left - 1) || is_work(left)) continue
    for (back = left; back < left + 660 && !is_work(back);) back++
    if (back - left < 660 && !(is_shift(left - 1) && is_shift(back))) count += list_gap("Cut by a call", left, back, "off")
  }
  return count + 0
}

# Gives only each spell's start and length, since the rest depends on sleep.
function list_spells(  first, last) {
  for (first = start; first < end; first++) {
    if (!is_work(first) || is_work(first - 1)) continue
    for (last = first; last < end && is_work(last);) last++
    print time_of(first, " "), hours_of(last - first) (last == end ? "+" : "")
  }
}

function print_longest_rest(  minute, so_far, longest, first) {
  for (minute = start; minute < end; minute++) {
    so_far = is_taken[minute] ? 0 : so_far + 1
    if (so_far > longest) longest = so_far
    if (so_far == minute + 1 - start) first = so_far
  }
  print "Longest continuous rest", hours_of(longest) (longest && (longest == first || longest == so_far) ? "+" : "")
}

# Work's journey isn't needed inside its own spell, if the spell has one that way.
function ask_needed_travel(line,  first, last) {
  for (first = arrives[line]; is_work_line[line] && is_work(first - 1);) first--
  for (last = leaves[line]; is_work_line[line] && is_work(last);) last++
  ask("needed travel", sets_off[line], has_journey_to[first] ? first : arrives[line])
  ask("needed travel", has_journey_from[last] ? last : leaves[line], is_home[line])
}

# A minute goes to one of the things that are asked of it, and the others lose it.
function print_lost(  line, minute, k, wanted, lost) {
  for (line = 3; line <= last_line; line++) ask_needed_travel(line)
  for (minute = start; minute < end; minute++) {
    wanted = 0
    for (k in kinds) wanted += asked[kinds[k], minute]
    if (wanted > 1) lost += wanted - 1
  }
  print "Lost to clashes", hours_of(lost)
}

BEGIN {
  split("duty,needed travel,shift,call_out", kinds, ",")
  choice_count = split(mix, choices)
  start = 720 + near_hour(24)
  end = start + near_hour(30)
  print "zone UTC\nperiod", time_of(start, "T"), time_of(end, "T") > roster
  last_line = 2 + below(16)
  for (n = 3; n <= last_line; n++) draw_commitment(n)
  lead_in = near_hour(12)
  print "set lead_in", lead_in > roster
  nap_length = below(3) ? below(241) : 0
  print "set nap_length", nap_length > roster
  list_not_modeled()
  quick_returns = list_quick_returns()
  gaps_around_calls = list_gaps_around_calls()
  list_spells()
  print_longest_rest()
  print "Returns in under 11 hours", quick_returns
  print "Short gaps around calls", gaps_around_calls
  print_lost()
}
