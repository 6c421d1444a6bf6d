// The HTTP route through which a conservator asks for a report. It changes nothing.
import server/http { Anyone, Later, Request }
import server/verbs { Verbs }
import ./history
import ./inputs { bad_field }
import ./readings { Humidity }
import ./report { HoldMinutes, Question }
import ./state { database }

const max_period = 24h * 366

// The safe range's ends are text, since the library would read `4.5e1` or `.5` as a number.
data ReportQuery is http.Query {
  artwork: Text,
  from: Moment,
  before: Moment,
  low: Text,
  high: Text,
  hold: HoldMinutes?,
}

pub fn add_route(edit router: http.Router<()>) {
  // With the usual 250 ms of CPU time, a long report would wait behind all of the filing.
  router.with(http.Options { cpu: 30s }, group => {
    group.read("GET /report", (_: Anyone, request: Request, unread: Later<ReportQuery>) => {
      question = question_in(inputs.read_query(unread, request))
      database.read(request, state => {
        history.check_identifier(question.artwork, state.artworks)
        report.answer(state, question)
      })
    })
  })
}

fn question_in(query: ReportQuery) -> Question {
  if not (0s < query.before - query.from <= max_period) {
    fail bad_field("before", "it must be after `from`, by 366 days at most")
  }

  low = read_range_end(query.low, "low")
  high = read_range_end(query.high, "high")
  if high < low { fail bad_field("high", "it's below `low`") }

  hold = query.hold else 30
  Question { artwork: query.artwork, from: query.from, before: query.before, low, high, hold }
}

fn read_range_end(text: Str, field: Str) -> Humidity {
  readings.parse_range_end(text)
    else fail bad_field(field, "it must be a plain decimal from 0 to 100, with two places at most")
}
