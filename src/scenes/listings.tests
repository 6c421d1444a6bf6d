// The listings' parameters and cursors. history.tests checks what's on their pages.
import server/scenarios { anonymous, send_sigterm, start }
import ../samples { reading_frame, timestamp }
import ./steps { column, connect_and_send, expect_refusal, send, with_server }

with scenarios

test "an artwork with no readings has an empty history" {
  with_server(() => {
    expect anonymous().get("/readings?artwork=vase").body == `{"artwork":"vase","readings":[]}`
  })
}

test "a request for a history has to name an artwork, and its period has to be readable" {
  with_server(() => {
    for query in ["", "artwork=", "artwork=vase&from=monday", "artwork=vase&limit=0"] {
      expect anonymous().get("/readings?{query}").status() == 400
    }
  })
}

test "a listing refuses a parameter that it doesn't have, and names it" {
  (target, field) = each(
    ("/readings?artwork=vase&to=2027-01-02T00:00:00Z", "to"),
    ("/artworks?limt=", "limt"),
    ("/set-aside?artwork=vase", "artwork"),
    ("/readings?artwrk=vase", "artwrk"),
  )
  with_server(() => {
    expect connect_and_send("sensor", reading_frame("vase", "41"), :whole)
    expect_refusal(anonymous().get(target), field)

    path = "/readings?artwork=vase&from=&before=&limit=5&cursor="
    expect column(path, "readings", "humidity") == ["41.00"]
  })
}

test "a request for an unclear artwork is refused, and doesn't get an empty history" {
  artwork = each("vase ", "vase\u{200b}", "n".repeat(10_000))
  with_server(() => {
    expect anonymous().get("/readings?artwork={artwork.percent_encode()}").status() == 400
  })
}

test "nothing is set aside at first" {
  with_server(() => {
    expect anonymous().get("/set-aside").body == `{"messages":[]}`
  })
}

test "a page has 100 readings, or as many as its limit, which is 1,000 at most" {
  with_server(() => {
    expect connect_and_send("sensor", reading_frame("vase", "41").repeat(1001), :whole)
    for (limit, size) in [("", 100), ("&limit=1000", 1000)] {
      page = anonymous().get("/readings?artwork=vase{limit}")
      expect page.int_at("readings.size") == size and page.text_at("next") != ""
    }

    expect_refusal(anonymous().get("/readings?artwork=vase&limit=1001"), "limit")
  })
}

test "a listing names an unknown parameter first, then a bad one, and a bad cursor last" {
  with_server(() => {
    for (query, field) in [
      ("artwork=vase&cursor=null&limit=0&to=x", "to"),
      ("artwork=vase&cursor=null&limit=0", "limit"),
      ("artwork=vase&cursor=null", "cursor"),
      ("artwork=vase%20&cursor=null", "artwork"),
    ] {
      expect_refusal(anonymous().get("/readings?{query}"), field)
    }
  })
}

// ## Cursors

const vase_listing = "/readings?artwork=vase"

// The vase and the bowl each get 41 to 45, from 10:00 to 10:04.
fn file_five_each() {
  for artwork in ["vase", "bowl"] {
    stream =
      List.filled_by(5, i => reading_frame(artwork, "{41 + i}", timestamp("10:0{i}:00"))).join("")
    expect connect_and_send("sensor", stream, :whole)
  }
}

fn page_at(listing: Str, cursor: Str) -> scenarios.Reply {
  separator = if listing.has('?') { "&" } else { "?" }
  anonymous().get("{listing}{separator}cursor={cursor.percent_encode()}")
}

fn next_of(listing: Str) -> Text { anonymous().get(listing).text_at("next") }

// A page's humidities, and then "…" if it has a `next`.
fn summary_of(page: scenarios.Reply) -> Text {
  shown = List.filled_by(page.int_at("readings.size"), i => page.text_at("readings.{i}.humidity"))
  shown.join(" ") + if page.contains(`"next"`) { " …" } else { "" }
}

fn with_changed_byte(text: Str, at: Int) -> Text {
  text[..at] + (if text[at] == 'A' { "B" } else { "A" }) + text[at + 1..]
}

test "a listing refuses a cursor that it didn't give" {
  with_server(() => {
    file_five_each()
    expect summary_of(page_at("{vase_listing}&limit=2", "")) == "45.00 44.00 …"

    next = next_of("{vase_listing}&limit=2")
    bad: List<Text> = [
      "null",
      "2",
      next[..next.size - 1],
      next[..next.size / 2],
      with_changed_byte(next, next.size / 2),
      next_of("/readings?artwork=bowl&limit=2"),
      next_of("/artworks?limit=1"),
    ]
    for cursor in bad { expect_refusal(page_at(vase_listing, cursor), "cursor") }

    for listing in ["/artworks", "/set-aside"] {
      expect_refusal(page_at(listing, "null"), "cursor")
      expect_refusal(page_at(listing, next), "cursor")
    }
  })
}

test "a cursor stays good after more is filed and a restart, and with another limit or period" {
  with_server(() => {
    file_five_each()
    next = next_of("{vase_listing}&limit=2")
    expect send("sensor", reading_frame("vase", "46", timestamp("10:05:00")))
    send_sigterm()
    start([])

    for (changes, expected) in [
      ("limit=2", "43.00 42.00 …"),
      ("limit=10", "43.00 42.00 41.00"),
      ("before=2027-01-04T10:02:00Z", "42.00 41.00"),
      ("from=2027-01-04T10:04:00Z", ""),
    ] {
      expect summary_of(page_at("{vase_listing}&{changes}", next)) == expected
    }
  })
}
