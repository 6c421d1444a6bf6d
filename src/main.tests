// These tests run the real main on a simulated network, disk and clock.
import sim
import server/scenarios {
  anonymous, checkpoint, main_host, power_loss, send_sigterm, set_disk_fault, start, wait,
  write_bytes,
}
import ./samples { framed, reading_frame, timestamp }
import ./scenes/steps {
  ShortText, connect, connect_and_send, counts, enter, form_at, good_form, humidities,
  kept_messages, morning_query, reasons, send, with_server,
}

with scenarios

// This asks the server for its routes, so it covers any that's added later.
test "every route takes its own parameters, and refuses any other" (
  drawn: ShortText,
  is_first: Bool,
) {
  known = ["artwork", "from", "before", "limit", "cursor", "low", "high", "hold"]
  names = known[..] + ["Limit", "limit[]", "limi", "", drawn]
  with_server(() => {
    expect scenarios.served_routes().size >= 4
    for (method, path) in scenarios.served_routes() {
      (good, form, status) = match "{method} {path}" {
        "POST /readings" => ("", good_form, 201)
        "GET /readings" => ("artwork=vase&from=&before=&limit=5&cursor=", "", 200)
        "GET /report" => ("{morning_query}&hold=", "", 200)
        else => ("limit=5&cursor=", "", 200)
      }

      expect anonymous().call(method, "{path}?{good}", form, :form).status() == status

      for name in names {
        if good.split('&').any(pair => pair.starts_with("{name}=")) { continue }
        for value in ["=1", "=", ""] {
          extra = name.percent_encode() + value
          if extra.is_empty() { continue }
          query = if is_first { "{extra}&{good}" } else { "{good}&{extra}" }
          reply = anonymous().call(method, "{path}?{query}", form, :form)
          expect reply.status() == 400
          if not name.is_empty() { expect reply.text_at("field") == name }
        }
      }
    }
  })
}

// ## Failures

test "the history survives a power failure, and goes on from there" {
  with_server(() => {
    connect("sensor")
    expect send("sensor", reading_frame("vase", "41") + framed("junk"))
    expect humidities("vase") == ["41.00"]

    power_loss()
    start([])
    connect("sensor")
    expect send("sensor", reading_frame("vase", "42") + reading_frame("", "1"))
    expect humidities("vase") == ["41.00", "42.00"]
      and reasons() == ["bad_header", "unclear_artwork"]
  })
}

test "messages wait while the disk is full or failing, and are then saved once each" {
  fault = each(scenarios.DiskFault.full, :error)
  with_server(() => {
    connect("sensor")
    set_disk_fault(fault)
    expect send("sensor", reading_frame("vase", "41") + framed("junk"))
    expect send("sensor", reading_frame("vase", "42"))
    wait(10m)
    expect humidities("vase") == []

    set_disk_fault(:ok)
    wait(2m)
    expect humidities("vase") == ["41.00", "42.00"] and reasons() == ["bad_header"]
  })
}

test "a shutdown saves what has arrived, and doesn't wait for a quiet sensor" {
  with_server(() => {
    for sensor in ["quiet", "busy"] { connect(sensor) }
    expect send("quiet", reading_frame("vase", "40"))
    set_disk_fault(:slow(500ms))
    expect send("busy", reading_frame("vase", "41"))
    expect send("busy", reading_frame("vase", "42"))

    since = checkpoint()
    send_sigterm()
    expect since.exit_codes() == [0] and checkpoint().at - since.at < 5000

    set_disk_fault(:ok)
    start([])
    expect humidities("vase") == ["40.00", "41.00", "42.00"] and reasons() == []
  })
}

test "a shutdown waits for the rest of a message, and sets it aside if that never comes" {
  message = reading_frame("vase", "41")
  with_server(() => {
    for sensor in ["slow", "stalled"] {
      connect(sensor)
      expect send(sensor, message[..20])
    }

    _ = tasks.all(
      () => send_sigterm(),
      () => {
        wait(1s)
        send("slow", message[20..])
      },
    )

    start([])
    expect humidities("vase") == ["41.00"] and reasons() == ["cut_off"]
  })
}

test "a shutdown that can't save says so" {
  with_server(() => {
    connect("sensor")
    set_disk_fault(:full)
    expect send("sensor", reading_frame("vase", "41"))

    since = checkpoint()
    send_sigterm()
    expect since.was_logged("that batch of 1 may be lost")
  })
}

// Sends three messages under faults. `replay` picks one run of the simulation.
fn send_through_faults(replay: Str = "") {
  sent = [
    reading_frame("vase", "41", timestamp("10:00:01")),
    framed("junk"),
    reading_frame("vase", "42", timestamp("10:00:02")),
  ]
  with_server(() => {
    connect("before")
    expect send("before", reading_frame("vase", "40"))
    seen = simulate(replay: replay, () => {
      connect("during")
      _ = write_bytes("during", sent.join(""), 1s)
      reply = anonymous().get("/readings?artwork=vase")
      reply.end is :status(200) and reply.contains("42.00")
    })

    wait(1m)
    power_loss()
    start([])

    // A reset may cut a message off. What's kept is then the start of the first that wasn't saved.
    var set_aside = reasons()
    if set_aside.last() is some("cut_off") {
      _ = set_aside.pop()
      next = sent[humidities("vase").size - 1 + set_aside.size]
      expect kept_messages().last() is some(part)
        and 0 < part.size < next.size
        and next.starts_with(part)
    }

    // A crash may lose the messages that weren't saved yet, which are always the last ones.
    saved = "{humidities("vase").join(" ")}; {set_aside.join(" ")}"
    is_whole = saved == "40.00 41.00 42.00; bad_header"
    is_start = saved is "40.00; " | "40.00 41.00; " | "40.00 41.00; bad_header"
    expect is_whole or (is_start and not seen)
    expect counts() == ["{humidities("vase").size}"]
  })
}

// This runs many times, with a crash, a power failure, a full disk or a failed sync at each step.
test "whatever fails, a reading that was seen is kept, and none is filed twice or skipped" {
  send_through_faults()
}

test "a reset after a short read sets aside the part of a message that was read" {
  steps =
    "random_fault(step, 1), random_fault(step, 2), random_fault(step, 3), random_fault(step, 5)"
  send_through_faults("{steps}, order(3285097824), dice(552839)")
}

test "a form gets a server error while the disk is full or failing, and works again afterward" {
  fault = each(scenarios.DiskFault.full, :error)
  with_server(() => {
    set_disk_fault(fault)
    expect enter(form_at("10:00:00", "41")).status() >= 500
    expect humidities("vase") == []

    set_disk_fault(:ok)
    wait(2m)
    expect enter(form_at("10:10:00", "42")).status() == 201
    power_loss()
    start([])
    expect humidities("vase") == ["42.00"] and reasons() == []
  })
}

test "a form isn't answered until a slow disk has its reading" {
  with_server(() => {
    set_disk_fault(:slow(2s))
    expect enter(good_form).status() == 201
    power_loss()
    set_disk_fault(:ok)
    start([])
    expect humidities("vase") == ["48.50"]
  })
}

test "whatever fails, a form that got 201 is kept, and none is filed twice or set aside" {
  set_time_limit(120s)
  with_server(() => {
    replies = simulate(() => tasks.map_index(2, i => enter(form_at("10:00:00", "4{i}"))))
    power_loss()
    start([])

    filed = humidities("vase")
    for i, reply in replies {
      copies = filed.count(humidity => humidity == "4{i}.00")
      if reply.end is :status(status) { expect status == 201 or status >= 500 }
      expect if reply.end is :status(201) { copies == 1 } else { copies <= 1 }
    }

    expect counts() == if filed.is_empty() { [] } else { ["{filed.size}"] }
    expect reasons() == []
  })
}

// ## A history that can't be read

const chambers = ["icon", "urn", "vase"]
const junk_count = 16

// Each artwork gets a reading of 0, and enough junk follows to move those from memory to a file.
// After a restart, a save has to read that file.
fn store_a_history() {
  stream = chambers.map(artwork => reading_frame(artwork, "0")).join("")
    + List.filled_by(200, i => reading_frame("a{i}".pad_end(200, 'a'), "0")).join("")
    + framed("j".repeat(65_536)).repeat(junk_count)
  expect connect_and_send("earlier", stream, :whole)
  send_sigterm()
  start([])
}

type DiskState = good | full | failing | slow | hung | emptied | cut_short | garbled

// Runs `during` with the disk in that state, and then mends it.
fn with_disk(state: DiskState, during: fn()) {
  files = main_host().edit_disk(disk => disk.files.entry_list())
  tables = files.filter(file => file.key.ends_with(".table"))
  match state {
    :good => {}
    :full => set_disk_fault(:full, optional: true)
    :failing => set_disk_fault(:error, optional: true)
    :slow => set_disk_fault(:slow(4s), optional: true)
    :hung => set_disk_fault(:stalled(tables[0].key), optional: true)
    :emptied => for file in tables { overwrite(file.key, []) }
    :cut_short => for file in tables { overwrite(file.key, file.value[..10]) }
    :garbled => for file in tables { overwrite(file.key, file.value.map(byte => byte ^ 1)) }
  }

  during()
  set_disk_fault(:ok)
  for file in tables { overwrite(file.key, file.value) }
}

// The store may have merged the file into another, and removed it.
fn overwrite(path: Str, contents: [u8]) {
  main_host().edit_disk(disk => if disk.files.has(path) { disk.files[path] = contents })
}

// While the disk is in that state, that many of the sensors send, and then that many seconds pass.
data Spell { disk: DiskState, sensor_count: SensorCount, seconds: u8 }
type SensorCount = Int where 0 <= it <= 3
type Spells = List<Spell> where it.size <= 4

fn send_through(spells: [Spell]) {
  sim.allow_panics(1000)  // That's how the store reports a failed read.
  with_server(() => {
    store_a_history()
    var sent: List<List<Text>> = chambers.map(_ => ["0.00"])
    for artwork in chambers { connect(artwork) }
    for number, spell in spells {
      with_disk(spell.disk, () => {
        for i, artwork in chambers[..spell.sensor_count] {
          taken_at = timestamp("10:00:0{number + 1}")
          expect send(artwork, reading_frame(artwork, "{number + 1}", taken_at))
          sent[i].push("{number + 1}.00")
        }

        wait(1s * Int(spell.seconds))
      })
    }

    wait(2m)
    for i, artwork in chambers { expect send(artwork, "") and humidities(artwork) == sent[i] }
    expect reasons().size == junk_count
  })
}

test "sensors outlast each way that the disk can fail, and each reading is filed once" {
  send_through([Spell { disk: each(DiskState.all), sensor_count: 3, seconds: each(4, 60) }])
}

test "whatever the disk does for a while, no sensor is cut off and no reading is lost" (
  spells: Spells,
) {
  set_time_limit(120s)
  send_through(spells)
}

test "while the history can't be read, a sensor goes on waiting, and the log says why" {
  sim.allow_panics(1000)
  with_server(() => {
    store_a_history()
    with_disk(:emptied, () => {
      expect connect_and_send("sensor", reading_frame("vase", "41"), :whole)
      wait(10m)

      since = checkpoint()
      wait(1m)
      expect since.was_logged("the stored history can't be read") and send("sensor", "")
    })
  })
}

test "neither a form nor a shutdown waits for a history that can't be read" {
  sim.allow_panics(1000)
  with_server(() => {
    store_a_history()
    with_disk(:emptied, () => {
      expect connect_and_send("sensor", reading_frame("vase", "41"), :whole)
      since = checkpoint()
      expect enter(good_form).status() >= 500 and checkpoint().at - since.at < 1000

      send_sigterm()
      expect checkpoint().at - since.at < 8000 and since.was_logged("that batch of 1 may be lost")
    })
  })
}
