// These tests run the real main on a simulated network, disk and clock.
import server/scenarios { anonymous }

with scenarios

fn with_server(scenario: fn()) {
  scenarios.run(main, settings: ["--http", "127.0.0.1:8090"], scenario)
}

test "an artwork with no readings has an empty history" {
  with_server(() => {
    expect anonymous().get("/readings?artwork=vase").body == `{"artwork":"vase","readings":[]}`
  })
}

test "a request for a history has to name an artwork, and its period has to be readable" {
  with_server(() => {
    for query in ["", "artwork=", "artwork=vase&from=monday", "artwork=vase&limit=0"] {
      expect anonymous().get("/readings?{query}").status() == 400
    }
  })
}

test "nothing is set aside at first" {
  with_server(() => {
    expect anonymous().get("/set-aside").body == `{"messages":[]}`
  })
}
