// Decides what becomes of each message.
import ./frames { Frame }
import ./readings { Reading, given }
import ./reasons { Reason }
import ./state { Outcome, SetAside }
import ./syslog { Draft }

// `sender` is the address that the frame came from.
pub fn judge(frame: Frame, sender: Text?) -> Outcome {
  // **From bytes to a reading.** A message that follows the RFC is filed just if it's good, and
  // then as the sensor meant it.
  claim every draft: Draft {
    if frame.problem is none and draft.is_sent_as(frame.bytes) {
      (result is :filed(_)) == is_good(draft)
        and if result is :filed(reading) { reports(draft, reading) }
    }
  }

  // A frame that has a problem is never filed, and what's set aside is kept as it came.
  claim if frame.problem is some(reason) { result is :set_aside(kept) and kept.reason == reason }
  claim if result is :set_aside(kept) { kept.bytes == frame.bytes and kept.sender == sender }

  // No message can end its connection this way, and so hold up the ones after it.
  claim never panics
  claim terminates

  if frame.problem is some(reason) { return set_aside(reason, frame.bytes, sender) }
  :filed(readings.of_message(syslog.parse(frame.bytes)) catch reason {
    return set_aside(reason, frame.bytes, sender)
  })
}

pub fn set_aside(reason: Reason, bytes: [u8], sender: Text?) -> Outcome {
  :set_aside(SetAside { reason, bytes, sender })
}

spec fn is_good(draft: Draft) -> Bool {
  readings.has_reading(draft.elements) and draft.timestamp != "-"
}

// Whether the reading has the draft's one artwork, its one humidity and its timestamp.
spec fn reports(draft: Draft, reading: Reading) -> Bool {
  given(draft.elements, "artwork") is [artwork]
    and artwork == reading.artwork
    and given(draft.elements, "humidity") is [humidity]
    and readings.rounds_to(humidity, reading.humidity)
    and syslog.stands_for(draft.timestamp, reading.taken_at)
}
