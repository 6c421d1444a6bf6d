// Scenes about the program as a whole. Those about one subject are in scenes/.
import server/scenarios { anonymous, run_command }
import ./scenes/steps { ShortText, good_form, morning_query, with_server }

with scenarios

test "a second server on the same data exits with 3, and one with no --http exits with 2" {
  with_server(() => {
    expect run_command("--syslog 127.0.0.1:6602 --http 127.0.0.1:8091").exit_code == 3
    expect anonymous().get("/artworks").status() == 200
    expect run_command("--syslog 127.0.0.1:6602").exit_code == 2
  })
}

// This asks the server for its routes, so it covers any that's added later.
test "every route takes its own parameters, and refuses any other" (
  drawn: ShortText,
  is_first: Bool,
) {
  known = ["artwork", "from", "before", "limit", "cursor", "low", "high", "hold"]
  names = known[..] + ["Limit", "limit[]", "limi", "", drawn]
  with_server(() => {
    expect scenarios.served_routes().size >= 4
    for (method, path) in scenarios.served_routes() {
      (good, form, status) = match "{method} {path}" {
        "POST /readings" => ("", good_form, 201)
        "GET /readings" => ("artwork=vase&from=&before=&limit=5&cursor=", "", 200)
        "GET /report" => ("{morning_query}&hold=", "", 200)
        else => ("limit=5&cursor=", "", 200)
      }

      expect anonymous().call(method, "{path}?{good}", form, :form).status() == status

      for name in names {
        if good.split('&').any(pair => pair.starts_with("{name}=")) { continue }
        for value in ["=1", "=", ""] {
          extra = name.percent_encode() + value
          if extra.is_empty() { continue }
          query = if is_first { "{extra}&{good}" } else { "{good}&{extra}" }
          reply = anonymous().call(method, "{path}?{query}", form, :form)
          expect reply.status() == 400
          if not name.is_empty() { expect reply.text_at("field") == name }
        }
      }
    }
  })
}
