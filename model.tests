test "callers get the defaults that README.md gives" {
  s = default_settings()
  expect s == Settings {}
  expect s.lead_in == 28 * 24 * 60
  expect (s.pressure_rise, s.pressure_fall) == (18.2, 4.2)
  expect (s.rhythm_strength, s.low_point) == (0.12, 4 * 60)
  expect (s.fall_asleep_at, s.wake_at, s.resume_at, s.resume_within) == (0.65, 0.17, 0.3, 4 * 60)
  expect (s.adaptation_percent, s.max_delay_per_day, s.max_advance_per_day) == (50, 90, 60)
  expect (s.grogginess, s.grogginess_fade, s.low_alertness_below) == (0.4, 0.5, 0.3)
  expect (s.sleep_need, s.debt_days, s.debt_effect) == (8 * 60, 7, 0.01)
  expect s.nap_length == 0
}
