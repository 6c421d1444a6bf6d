// What's kept through a crash, a power failure, a shutdown or a write that fails.
import tasks
import server/scenarios {
  anonymous, checkpoint, power_loss, send_sigterm, set_disk_fault, start, wait, write_bytes,
}
import ../samples { framed, reading_frame, timestamp }
import ./steps {
  connect, counts, enter, form_at, good_form, humidities, kept_messages, reasons, send, with_server,
}

with scenarios

test "the history survives a power failure, and goes on from there" {
  with_server(() => {
    connect("sensor")
    expect send("sensor", reading_frame("vase", "41") + framed("junk"))
    expect humidities("vase") == ["41.00"]

    power_loss()
    start([])
    connect("sensor")
    expect send("sensor", reading_frame("vase", "42") + reading_frame("", "1"))
    expect humidities("vase") == ["41.00", "42.00"]
      and reasons() == ["bad_header", "unclear_artwork"]
  })
}

test "messages wait while the disk is full or failing, and are then saved once each" {
  fault = each(scenarios.DiskFault.full, :error)
  with_server(() => {
    connect("sensor")
    set_disk_fault(fault)
    expect send("sensor", reading_frame("vase", "41") + framed("junk"))
    expect send("sensor", reading_frame("vase", "42"))
    wait(10m)
    expect humidities("vase") == []

    set_disk_fault(:ok)
    wait(2m)
    expect humidities("vase") == ["41.00", "42.00"] and reasons() == ["bad_header"]
  })
}

test "a shutdown saves what has arrived, and doesn't wait for a quiet sensor" {
  with_server(() => {
    for sensor in ["quiet", "busy"] { connect(sensor) }
    expect send("quiet", reading_frame("vase", "40"))
    set_disk_fault(:slow(500ms))
    expect send("busy", reading_frame("vase", "41"))
    expect send("busy", reading_frame("vase", "42"))

    since = checkpoint()
    send_sigterm()
    expect since.exit_codes() == [0] and checkpoint().at - since.at < 5000

    set_disk_fault(:ok)
    start([])
    expect humidities("vase") == ["40.00", "41.00", "42.00"] and reasons() == []
  })
}

test "a shutdown waits for the rest of a message, and sets it aside if that never comes" {
  message = reading_frame("vase", "41")
  with_server(() => {
    for sensor in ["slow", "stalled"] {
      connect(sensor)
      expect send(sensor, message[..20])
    }

    _ = tasks.all(
      () => send_sigterm(),
      () => {
        wait(1s)
        send("slow", message[20..])
      },
    )

    start([])
    expect humidities("vase") == ["41.00"] and reasons() == ["cut_off"]
  })
}

test "a shutdown that runs out of time still lets a form's save finish" {
  with_server(() => {
    set_disk_fault(:slow(9s))
    (reply, _) = tasks.all(
      () => enter(good_form),
      () => {
        wait(500ms)
        send_sigterm()
      },
    )

    set_disk_fault(:ok)
    start([])
    expect reply.status() == 201 and humidities("vase") == ["48.50"]
  })
}

test "a shutdown that can't save says so" {
  with_server(() => {
    connect("sensor")
    set_disk_fault(:full)
    expect send("sensor", reading_frame("vase", "41"))

    since = checkpoint()
    send_sigterm()
    expect since.was_logged("that batch of 1 may be lost")
  })
}

// Sends three messages while the simulation crashes the server, resets connections and fails the
// disk. `replay` picks one of its runs.
fn expect_no_seen_reading_lost(replay: Str = "") {
  sent = [
    reading_frame("vase", "41", timestamp("10:00:01")),
    framed("junk"),
    reading_frame("vase", "42", timestamp("10:00:02")),
  ]
  with_server(() => {
    connect("before")
    expect send("before", reading_frame("vase", "40"))
    seen = simulate(replay: replay, () => {
      connect("during")
      _ = write_bytes("during", sent.join(""), 1s)
      reply = anonymous().get("/readings?artwork=vase")
      reply.end is :status(200) and reply.contains("42.00")
    })

    wait(1m)
    power_loss()
    start([])

    // A reset may cut a message off. What's kept is then the start of the first that wasn't saved.
    var set_aside = reasons()
    if set_aside.last() is some("cut_off") {
      _ = set_aside.pop()
      next = sent[humidities("vase").size - 1 + set_aside.size]
      expect kept_messages().last() is some(part)
        and 0 < part.size < next.size
        and next.starts_with(part)
    }

    // A crash may lose the messages that weren't saved yet, which are always the last ones.
    saved = "{humidities("vase").join(" ")}; {set_aside.join(" ")}"
    is_whole = saved == "40.00 41.00 42.00; bad_header"
    is_start = saved is "40.00; " | "40.00 41.00; " | "40.00 41.00; bad_header"
    expect is_whole or (is_start and not seen)
    expect counts() == ["{humidities("vase").size}"]
  })
}

// This runs many times, with a crash, a power failure, a full disk or a failed sync at each step.
test "whatever fails, a reading that was seen is kept, and none is filed twice or skipped" {
  set_time_limit(120s)
  expect_no_seen_reading_lost()
}

test "a reset after a short read sets aside the part of a message that was read" {
  steps =
    "random_fault(step, 1), random_fault(step, 2), random_fault(step, 3), random_fault(step, 5)"
  expect_no_seen_reading_lost("{steps}, order(3285097824), dice(552839)")
}

test "a form gets a server error while the disk is full or failing, and works again afterward" {
  fault = each(scenarios.DiskFault.full, :error)
  with_server(() => {
    set_disk_fault(fault)
    expect enter(form_at("10:00:00", "41")).status() >= 500
    expect humidities("vase") == []

    set_disk_fault(:ok)
    wait(2m)
    expect enter(form_at("10:10:00", "42")).status() == 201
    power_loss()
    start([])
    expect humidities("vase") == ["42.00"] and reasons() == []
  })
}

test "a form isn't answered until a slow disk has its reading" {
  with_server(() => {
    set_disk_fault(:slow(2s))
    expect enter(good_form).status() == 201
    power_loss()
    set_disk_fault(:ok)
    start([])
    expect humidities("vase") == ["48.50"]
  })
}

test "whatever fails, a form that got 201 is kept, and none is filed twice or set aside" {
  set_time_limit(120s)
  with_server(() => {
    replies = simulate(() => tasks.map_index(2, i => enter(form_at("10:00:00", "4{i}"))))
    power_loss()
    start([])

    filed = humidities("vase")
    for i, reply in replies {
      copies = filed.count(humidity => humidity == "4{i}.00")
      if reply.end is :status(status) { expect status == 201 or status >= 500 }
      expect if reply.end is :status(201) { copies == 1 } else { copies <= 1 }
    }

    expect counts() == if filed.is_empty() { [] } else { ["{filed.size}"] }
    expect reasons() == []
  })
}
