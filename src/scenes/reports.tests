// A report's parameters and JSON. report.tests checks its figures.
import server/scenarios { power_loss, start }
import ../samples { reading_frame, timestamp }
import ./steps { connect_and_send, expect_refusal, humidities, reasons, report_with, with_server }

with scenarios

fn morning() -> List<Text> {
  [
    reading_frame("vase", "50", timestamp("10:00:00")),
    reading_frame("vase", "55", timestamp("10:10:00")),
    reading_frame("vase", "58", timestamp("10:20:00")),
    reading_frame("vase", "44", timestamp("10:30:00")),
    reading_frame("vase", "45", timestamp("10:40:00")),
    reading_frame("vase", "52", timestamp("11:30:00")),
  ]
}

const morning_figures = `"seconds_in_range":4800,"seconds_out_of_range":1200,`
  + `"seconds_unknown":1200,"lowest":44.00,"highest":58.00,"mean":49.80`

const morning_report = `{"artwork":"vase","from":"2027-01-04T10:00:00.000Z",`
  + `"before":"2027-01-04T12:00:00.000Z","low":45.00,"high":55.00,"hold":30,`
  + `"verdict":"out_of_range",`
  + morning_figures
  + `,"largest_swing":14.00,"spell_count":1,"spells":[{"from":"2027-01-04T10:20:00.000Z",`
  + `"before":"2027-01-04T10:40:00.000Z","seconds":1200,"lowest":44.00,"highest":58.00}],`
  + `"gap_count":1,"gaps":[{"from":"2027-01-04T11:10:00.000Z",`
  + `"before":"2027-01-04T11:30:00.000Z","seconds":1200}],`
  + `"days":[{"from":"2027-01-04T10:00:00.000Z",`
  + morning_figures
  + `}]}`

test "a report repeats its parameters, with times in UTC, and has the period's figures" {
  changes = each("", "hold=", "hold=30", "from=2027-01-04T11:00:00%2B01:00", "low=45.0&high=55.00")
  with_server(() => {
    expect connect_and_send("sensor", morning().join(""), :whole)
    expect report_with(changes).body == morning_report
  })
}

test "order, repeats, other artworks, set-aside messages and a restart don't change a report" {
  stream = morning().reversed().join("")
    + reading_frame("vase", "58", timestamp("10:20:00")).repeat(3)
    + reading_frame("vase 2", "90", timestamp("11:15:00"))
    + reading_frame("vase", "101", timestamp("11:15:00"))
  with_server(() => {
    expect connect_and_send("sensor", stream, :whole)
    expect report_with("").body == morning_report

    power_loss()
    start([])
    expect report_with("").body == morning_report
    expect humidities("vase").size == 9 and reasons() == ["humidity_out_of_range"]
  })
}

test "a report leaves out the humidities if no reading holds" {
  artwork = each("vase", "urn")
  with_server(() => {
    expect connect_and_send("sensor", morning().join(""), :whole)
    hour = "from=2027-01-04T12:00:00Z&before=2027-01-04T13:00:00Z"
    reply = report_with("artwork={artwork}&{hour}")
    expect reply.text_at("verdict") == "unknown" and reply.int_at("seconds_unknown") == 3600
    for name in ["lowest", "highest", "mean", "largest_swing"] { expect not reply.contains(name) }
  })
}

test "a report uses readings as they were filed, and its seconds keep their fractions" {
  stream = reading_frame("vase", "50", timestamp("10:00:00"))
    + reading_frame("vase", "55.005", timestamp("10:00:00.000001"))
    + reading_frame("vase", "55.004", timestamp("10:00:00.000002"))
  with_server(() => {
    expect connect_and_send("sensor", stream, :whole)
    expect report_with("before=2027-01-04T10:00:01Z").contains(
      `"verdict":"out_of_range","seconds_in_range":0.999999,"seconds_out_of_range":0.000001,`
        + `"seconds_unknown":0,"lowest":50.00,"highest":55.01,"mean":55.00`
    )
  })
}

test "two probes with one host name are one sensor, so one can hide what the other reads" {
  stream = reading_frame("vase", "70", timestamp("10:00:00"), host: "case-4", app: "probe1")
    + reading_frame("vase", "50", timestamp("10:00:01"), host: "case-4", app: "probe2")
    + reading_frame("bowl", "70", timestamp("10:00:00"), host: "probe1")
    + reading_frame("bowl", "50", timestamp("10:00:01"), host: "probe2")
  with_server(() => {
    expect connect_and_send("sensor", stream, :whole)
    vase = report_with("before=2027-01-04T10:10:00Z")
    expect vase.int_at("seconds_in_range") == 599 and vase.int_at("seconds_out_of_range") == 1
    expect vase.text_at("mean") == "50.03"

    bowl = report_with("artwork=bowl&before=2027-01-04T10:10:00Z")
    expect bowl.int_at("seconds_out_of_range") == 600 and bowl.text_at("mean") == "60.02"
  })
}

test "a report names a parameter that's missing, bad or unknown" {
  bad_ends = ["", "45.001", "45.000", "100.01", "-1", "%2B45", "4.5e1", ".5", "45.", "45%25"]
  refused: List<(Str, List<Str>)> = [
    ("artwork", ["", "vase%20"]),
    ("from", ["", "monday", "2027-01-04"]),
    ("before", ["", "2027-01-04T10:00:00Z", "2027-01-04T09:00:00Z", "2028-01-05T10:00:01Z"]),
    ("low", bad_ends),
    ("high", bad_ends[..] + ["44.99"]),
    ("hold", ["0", "2881", "-1", "1.5", "30m"]),
    ("limit", ["5"]),
  ]
  with_server(() => {
    for (field, values) in refused {
      for value in values { expect_refusal(report_with("{field}={value}"), field) }
    }

    for field in ["artwork", "from", "before", "low", "high"] {
      expect_refusal(report_with(field), field)
    }

    expect_refusal(report_with("low=56"), "high")
    expect_refusal(report_with("low=45&low=46"), "low")
  })
}

test "a report takes each parameter up to its limits" {
  with_server(() => {
    for changes in [
      "low=55",
      "low=0&high=100",
      "hold=1",
      "before=2027-01-04T10:00:00.000001Z",
      "from=0000-01-01T00:00:00Z&before=0000-01-02T00:00:00Z&hold=2880",
      "from=9999-12-31T00:00:00Z&before=9999-12-31T23:59:59.999999Z&hold=2880",
    ] {
      expect report_with(changes).int_at("days.size") == 1
    }

    expect report_with("before=2028-01-05T10:00:00Z").int_at("days.size") == 366
  })
}
