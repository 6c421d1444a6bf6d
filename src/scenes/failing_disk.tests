// A disk that fails for a while, once there's a history that a save has to read from it.
import sim
import server/scenarios { checkpoint, main_host, send_sigterm, set_disk_fault, start, wait }
import ../samples { framed, reading_frame, timestamp }
import ./steps {
  connect, connect_and_send, enter, good_form, humidities, reasons, send, with_server,
}

with scenarios

const chambers = ["icon", "urn", "vase"]
const junk_count = 16

// Each artwork gets a reading of 0, and enough junk follows to move those from memory to a file.
// After a restart, a save has to read that file.
fn store_a_history() {
  stream = chambers.map(artwork => reading_frame(artwork, "0")).join("")
    + List.filled_by(200, i => reading_frame("a{i}".pad_end(200, 'a'), "0")).join("")
    + framed("j".repeat(65_536)).repeat(junk_count)
  expect connect_and_send("earlier", stream, :whole)
  send_sigterm()
  start([])
}

type DiskState = good | full | failing | slow | hung | emptied | cut_short | garbled

// Runs `during` with the disk in that state, and then mends it.
fn with_disk(state: DiskState, during: fn()) {
  files = main_host().edit_disk(disk => disk.files.entry_list())
  tables = files.filter(file => file.key.ends_with(".table"))
  match state {
    :good => {}
    :full => set_disk_fault(:full, optional: true)
    :failing => set_disk_fault(:error, optional: true)
    :slow => set_disk_fault(:slow(4s), optional: true)
    :hung => set_disk_fault(:stalled(tables[0].key), optional: true)
    :emptied => for file in tables { overwrite(file.key, []) }
    :cut_short => for file in tables { overwrite(file.key, file.value[..10]) }
    :garbled => for file in tables { overwrite(file.key, file.value.map(byte => byte ^ 1)) }
  }

  during()
  set_disk_fault(:ok)
  for file in tables { overwrite(file.key, file.value) }
}

// The store may have merged the file into another, and removed it.
fn overwrite(path: Str, contents: [u8]) {
  main_host().edit_disk(disk => if disk.files.has(path) { disk.files[path] = contents })
}

// While the disk is in that state, that many of the sensors send, and then that many seconds pass.
data Phase { disk: DiskState, sensor_count: SensorCount, seconds: u8 }
type SensorCount = Int where 0 <= it <= 3
type Phases = List<Phase> where it.size <= 4

// After these phases, every sensor is still connected, and each of its readings is filed once.
fn expect_sensors_outlast(phases: [Phase]) {
  sim.allow_panics(1000)  // That's how the store reports a failed read.
  with_server(() => {
    store_a_history()
    var sent: List<List<Text>> = chambers.map(_ => ["0.00"])
    for artwork in chambers { connect(artwork) }
    for number, phase in phases {
      with_disk(phase.disk, () => {
        for i, artwork in chambers[..phase.sensor_count] {
          taken_at = timestamp("10:00:0{number + 1}")
          expect send(artwork, reading_frame(artwork, "{number + 1}", taken_at))
          sent[i].push("{number + 1}.00")
        }

        wait(1s * Int(phase.seconds))
      })
    }

    wait(2m)
    for i, artwork in chambers { expect send(artwork, "") and humidities(artwork) == sent[i] }
    expect reasons().size == junk_count
  })
}

test "sensors outlast each way that the disk can fail, and each reading is filed once" {
  expect_sensors_outlast([
    Phase { disk: each(DiskState.all), sensor_count: 3, seconds: each(4, 60) },
  ])
}

test "whatever the disk does for a while, no sensor is cut off and no reading is lost" (
  phases: Phases,
) {
  set_time_limit(120s)
  expect_sensors_outlast(phases)
}

test "while the history can't be read, a sensor goes on waiting, and the log says why" {
  sim.allow_panics(1000)
  with_server(() => {
    store_a_history()
    with_disk(:emptied, () => {
      expect connect_and_send("sensor", reading_frame("vase", "41"), :whole)
      wait(10m)

      since = checkpoint()
      wait(1m)
      expect since.was_logged("the stored history can't be read") and send("sensor", "")
    })
  })
}

test "neither a form nor a shutdown waits for a history that can't be read" {
  sim.allow_panics(1000)
  with_server(() => {
    store_a_history()
    with_disk(:emptied, () => {
      expect connect_and_send("sensor", reading_frame("vase", "41"), :whole)
      since = checkpoint()
      expect enter(good_form).status() >= 500 and checkpoint().at - since.at < 1000

      send_sigterm()
      expect checkpoint().at - since.at < 8000 and since.was_logged("that batch of 1 may be lost")
    })
  })
}
