import time

test "a message is filed as the sensor meant it" {
  header = "<134>1 2027-01-06T10:00:00+01:00 case-4 hygro - -"
  bytes = "{header} " + `[chamber@32473 artwork="\"A\\\]" humidity="48.505"] [not="this"]`
  taken_at = time.parse("2027-01-06T09:00:00Z") else panic("that's a time")
  expect judge(Frame { bytes, problem: none, size: 0 }, none)
    == :filed(Reading { artwork: `"A\]`, humidity: 48.51, taken_at, sensor: "case-4" })
}
