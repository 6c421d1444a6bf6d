// The way to the disk. A form gets one try, since its sender is told if that fails. A sensor can't
// be asked to send again, so its messages are tried until they're saved.
//
// A task is canceled when its request ends early, or when a shutdown runs out of time, and a
// canceled task can't wait for the disk. Each try is `uncanceled`, so that what the task holds
// still gets that chance to be saved.
import backoff
import error
import tasks
import server/rules
import ./state { database, Batch, State }

const time_for_a_try = 10s

pub type Stopping {}

pub fn try_once(batch: Batch) { tasks.uncanceled(forever, () => try_to_save(batch)) }

// This only gives up at a shutdown. A try that failed may have been saved even so, but an arrival
// is only recorded once.
pub fn keep_trying(batch: Batch) {
  claim before try_to_save(tried) { tried == batch }
  claim if succeeds { try_to_save(batch) returned _ }

  var retries = backoff.Backoff.new(max_attempts: Int.max_value(), max_delay: 30s)
  loop {
    try_in_own_task(batch) catch e {
      Log.line("couldn't save a batch of {batch.size}: {e}")
      if retries.wait() { continue }
      Log.line("the server is stopping, so that batch of {batch.size} may be lost")
      fail Stopping {}
    }

    return
  }
}

// If a save can't read the rows that it needs, or runs out of time in a read, the store stops its
// task. That mustn't be a connection's, which would be closed. A form's task only has that form.
fn try_in_own_task(batch: Batch) {
  claim before try_to_save(tried) { tried == batch }
  claim if succeeds { try_to_save(batch) returned _ }

  tasks.uncanceled(
    forever,
    () => tasks.isolated(() => try_to_save(batch)),
  ) catch tasks.StopReport(stop) {
    if stop.code is some(code) and code == tasks.damaged_row_code {
      fail error.other("the stored history can't be read, or is damaged")
    }

    fail error.other("it was stopped, with {stop.code else stop.text()}")
  }
}

// Returns once the batch is on disk. Every try ends up here, and this is what limits its time.
fn try_to_save(batch: Batch) {
  claim before State.record_all(_, recorded) { recorded == batch }
  claim if succeeds { State.record_all called }

  tasks.limit_waits(
    time_for_a_try,
    () => database.change(rules.no_caller(), (state, _) => state.record_all(batch)),
  )
}
