// Handles one sensor's connection. Syslog has no replies, so nothing is ever sent on it.
import net
import server/listener
import ./frames
import ./outcomes { judge, set_aside }
import ./saving
import ./state { Arrival, Batch }
import ./streams { frame_after, is_in_gap, is_last, is_web_request }

const max_batch_size = 1000

pub const options: listener.Options = listener.Options {
  // A sender only learns that its connection was closed by losing a message on it, so this leaves
  // room for one that reports once a day.
  idle_timeout: 48h,
  read_timeout: 5m,
  // The listener keeps the last 0.6 s for itself, so a backlog has about 7 seconds to be saved.
  shutdown_timeout: 8s,
  // By default, a busy listener turns away those that have waited, and a sensor would never know.
  accept_queue_timeout: forever,
  // These two only decide how many connections there's room for. A connection opens no file besides
  // its socket. The listener leaves a quarter of the process's files for other uses, and more for
  // HTTP, which README.md rounds up to two files for each sensor.
  files_per_connection: 0,
  // This allows for the largest message and a full batch. Connections get half of the process's
  // memory, so each sensor needs 1 MiB of that.
  memory_per_connection: 512 << 10,
  // Without this, the listener drops first bytes that look like HTTP, TLS or STUN, depending on how
  // they're split. `frames.ends_connection` keeps web pages out instead.
  http: true,
}

// The listener calls this when it turns a connection away or one ends badly, so that a server can
// send a last message. Syslog has none to send.
pub fn on_end(_socket: net.Conn, _reason: listener.EndReason) {}

// `saved_count` is how many of the connection's messages have been saved.
type Sender { address: Text?, source: Int, saved_count: Size = 0 }

// The arrival of a message that has `place` others before it in its batch.
fn Sender.arrival(self, place: Size) -> Arrival {
  Arrival { at: Clock.now(), source: @source, number: @saved_count + place + 1 }
}

pub fn handle_connection(edit connection: listener.Connection) {
  // A new connection hasn't been read from. The listener has no claim of that, so it's assumed.
  spec is_new = (old connection).has_lost_nothing() and old connection.consumed.size == 0

  // **The same, however it's cut.** What's saved is always the outcomes of the stream's next
  // frames, so none is skipped or repeated. The exception is the part of one that was cut off.
  claim before Sender.save(sender, batch, current) {
    if is_new {
      sender.is_next(batch, current.received)
        or (listener.Connection.fill_buffer failed _ and is_cut_off(batch))
    }
  }

  // **None is held back.** It only waits for a frame once all the earlier ones are saved.
  claim before wait_for_more(current, sender) {
    if is_new { frame_after(current.received, sender.saved_count) is none }
  }

  // **Web pages.** Nothing in a web request is filed, whatever its method, headers and body are.
  claim before Sender.save(_, batch, current) {
    if is_new and is_web_request(current.received) { files_nothing(batch) }
  }

  // **Later messages.** It only ends after a bad length or a first message that begins with a
  // slash, or if it can't read or save.
  claim if fails {
    listener.Connection.fill_buffer failed _
      or listener.Connection.read_some failed _
      or Sender.save failed _
  }

  claim if is_new and succeeds {
    any count: Size {
      frame_after(connection.received, count) is some(frame) and is_last(frame, count)
    }
  }

  var sender = Sender {
    address: connection.address().map(address => "{address}"),
    source: state.new_source(),
  }

  loop {
    invariant if is_new { sender.is_in_step(connection) }

    (batch, size) = sender.next_batch(connection)
    if batch.is_empty() {
      spec earlier = connection.received
      wait_for_more(edit connection, edit sender)
      prove if is_new { sender.is_in_step(connection) } by {
        streams.cuts_change_nothing(earlier, connection.received, sender.saved_count)
      }

      continue
    }

    sender.save(batch, connection)
    spec earlier = connection.received
    discard(edit connection, size else return)
    prove if is_new { sender.is_in_step(connection) } by {
      streams.cuts_change_nothing(earlier, connection.received, sender.saved_count)
    }
  }
}

// Whether all that's been taken from the connection is the frames that were saved, and line
// endings.
spec fn Sender.is_in_step(self, connection: listener.Connection) -> Bool {
  connection.has_lost_nothing()
    and is_in_gap(connection.received, @saved_count, connection.consumed.size)
}

// Whether `batch` is the outcomes of the frames after those that were saved, each with its number.
spec fn Sender.is_next(self, batch: Batch, stream: [u8]) -> Bool {
  every place in 0..batch.size {
    batch[place].0.source == @source
      and batch[place].0.number == @saved_count + place + 1
      and frame_after(stream, @saved_count + place) is some(frame)
      and batch[place].1 == judge(frame, @address)
  }
}

spec fn files_nothing(batch: Batch) -> Bool {
  every (_, outcome) in batch { outcome is :set_aside(_) }
}

spec fn is_cut_off(batch: Batch) -> Bool {
  batch is [(_, :set_aside(message))] and message.reason == :cut_off
}

// The messages that have already arrived are saved together, before any wait for more. This returns
// them, and how much of the stream they take, or none if the last ends the connection.
fn Sender.next_batch(self, connection: listener.Connection) -> (Batch, Size?) {
  spec stream = connection.received
  spec start = connection.consumed.size
  spec is_in_step = @is_in_step(connection)
  spec count = @saved_count + result.0.size

  claim if is_in_step { @is_next(result.0, stream) }
  claim if is_in_step and is_web_request(stream) { files_nothing(result.0) }
  claim if is_in_step {
    result.0.is_empty() == (frame_after(stream, @saved_count) is none)
  }

  claim if is_in_step and result.1 is some(size) { is_in_gap(stream, count, start + size) }

  claim if is_in_step and result.1 is none {
    count > 0 and frame_after(stream, count - 1) is some(frame) and is_last(frame, count - 1)
  }

  var batch: Batch = [], size = 0
  while batch.size < max_batch_size and size < connection.buffered().size {
    // The batch so far is the stream's next frames, and `size` is where they end.
    invariant if is_in_step { @is_next(batch, stream) }
    invariant if is_in_step { is_in_gap(stream, @saved_count + batch.size, start + size) }

    rest = connection.buffered()[size..]
    gap = frames.gap_size(rest)
    prove if is_in_step { stream[start + size..] == rest }
    proof streams.next_frame(stream, @saved_count + batch.size, start + size)
    frame = frames.first(rest[gap..]) else break
    is_first = @saved_count == 0 and batch.is_empty()
    prove if is_in_step {
      frame_after(stream, @saved_count + batch.size) == some(frame)
    }

    proof streams.web_request_has_no_message(stream, @saved_count + batch.size)
    batch.push((@arrival(batch.size), judge(frame, @address)))
    if frames.ends_connection(frame, is_first) { return (batch, none) }
    size += gap + frame.size
  }

  proof streams.next_frame(stream, @saved_count + batch.size, start + size)
  (batch, size)
}

// If the connection ends first, the part of a message that came is set aside.
fn wait_for_more(edit connection: listener.Connection, edit sender: Sender) {
  // A line ending that was left in the buffer would be timed, and set aside, as part of a message.
  connection.skip(frames.gap_size(connection.buffered()))
  connection.mark_idle()
  connection.fill_buffer() catch end {
    if connection.buffered_size() > 0 {
      outcome = set_aside(:cut_off, connection.buffered(), sender.address)
      sender.save([(sender.arrival(0), outcome)], connection)
    }

    fail end
  }
}

// This only waits for the rest of a message that was too long.
fn discard(edit connection: listener.Connection, size: Size) {
  claim if succeeds {
    connection.consumed.size == old connection.consumed.size + size
  }

  claim if succeeds and (old connection).has_lost_nothing() {
    connection.has_lost_nothing() and (old connection.received).is_prefix_of(connection.received)
  }

  var left = size
  while left > 0 {
    invariant left >= 0 and connection.consumed.size + left == old connection.consumed.size + size

    left -= connection.read_some(left).size
  }
}

// While this waits, TCP holds the sensor's later messages back. `_connection` is only for
// `handle_connection`'s claims, which compare the batch with its bytes.
fn Sender.save(edit self, batch: Batch, _connection: listener.Connection) {
  claim before saving.try_to_save(tried) { tried == batch }
  claim if succeeds { saving.try_to_save(batch) returned _ }
  claim if succeeds {
    self == Sender { ..old self, saved_count: old @saved_count + batch.size }
  }

  saving.keep_trying(batch) catch saving.Stopping(_) { fail listener.EndReason.aborted }
  @saved_count += batch.size
}
