// Handles one sensor's connection. Syslog has no replies, so nothing is ever sent on it.
import backoff
import net
import tasks
import server/listener
import server/rules
import ./frames
import ./outcomes { judge, set_aside }
import ./state { database, Arrival, Batch }
import ./streams

const max_batch_size = 1000

pub const options: listener.Options = listener.Options {
  // A sender only learns that its connection was closed by losing a message on it, so this leaves
  // room for one that reports once a day.
  idle_timeout: 48h,
  read_timeout: 5m,
  shutdown_timeout: 8s,
  files_per_connection: 0,
  memory_per_connection: 512 << 10,
}

type Sender { address: Text?, connection: Int, message_count: Int = 0 }

fn Sender.next_arrival(edit self) -> Arrival {
  @message_count += 1
  Arrival { at: Clock.now(), connection: @connection, number: @message_count }
}

pub fn handle_connection(edit connection: listener.Connection) {
  var sender = Sender {
    address: connection.address().map(address => "{address}"),
    connection: Random.below(Int.max_value()),
  }

  loop {
    // The messages that have already arrived are saved together, before any wait for more.
    var batch: Batch = [], size = 0, is_lost = false
    while not is_lost and batch.size < max_batch_size and size < connection.buffered_size() {
      frame = frames.first(connection.buffered()[size..]) else break
      batch.push((sender.next_arrival(), judge(frame, sender.address)))
      size += frame.size
      is_lost = frame.problem is some(:bad_length)
    }

    if batch.is_empty() {
      wait_for_more(edit connection, edit sender)
      continue
    }

    save(batch)
    if is_lost { return }
    discard(edit connection, size)
  }
}

pub fn on_end(_socket: net.Conn, _reason: listener.EndReason) {}

// If the connection ends first, the part of a message that came is set aside.
fn wait_for_more(edit connection: listener.Connection, edit sender: Sender) {
  connection.mark_idle()
  connection.fill_buffer() catch end {
    if connection.buffered_size() > 0 {
      save([(sender.next_arrival(), set_aside(:cut_off, connection.buffered(), sender.address))])
    }

    fail end
  }
}

// This only waits for the rest of a message that was too long.
fn discard(edit connection: listener.Connection, size: Int) {
  var left = size
  while left > 0 { left -= connection.read_some(left).size }
}

// A sensor can't be asked to send again, so this keeps trying, and meanwhile TCP holds its later
// messages back. A try that failed may have been saved, but an arrival is only recorded once.
fn save(batch: Batch) {
  var retries = backoff.Backoff.new(max_attempts: Int.max_value(), max_delay: 30s)
  loop {
    return try_to_save(batch) catch e {
      Log.line("couldn't save a batch of {batch.size}: {e}")
      if retries.wait() { continue }
      Log.line("the server is stopping, so that batch of {batch.size} may be lost")
      fail listener.EndReason.aborted
    }
  }
}

// A shutdown that has run out of time cancels the session, and what it holds still gets this try.
fn try_to_save(batch: Batch) {
  tasks.uncanceled(
    10s,
    () => database.change(rules.no_caller(), (state, _) => state.record_all(batch)),
  )
}
