// Decides what becomes of each message.
import ./frames { Frame }
import ./readings { Reading, given }
import ./reasons { Reason }
import ./state { Outcome, SetAside }
import ./structured_data { Element }
import ./syslog { Draft, after_spaces }

// `sender` is the address that the frame came from.
pub fn judge(frame: Frame, sender: Text?) -> Outcome {
  // **From bytes to a reading.** A message that follows the RFC is filed just if it's good, and
  // then as the sensor meant it.
  claim every draft: Draft {
    if frame.problem is none and draft.is_sent_as(frame.bytes) {
      (result is :filed(_)) == is_good(draft)
        and if result is :filed(reading) { reports(draft.elements, draft.timestamp, reading) }
    }
  }

  // Whatever the bytes are, nothing is filed that they don't say. This ignores backslashes.
  claim if result is :filed(reading) {
    any elements: List<Element> {
      structured_data.loosely_spells(after_spaces(frame.bytes, 6), elements)
        and reports(elements, after_spaces(frame.bytes, 1).cut(' ').0, reading)
    }
  }

  // A web request's path is never filed.
  claim if frame.bytes.starts_with("/") { result is :set_aside(_) }

  // A frame that has a problem is never filed, and what's set aside is kept as it came.
  claim if frame.problem is some(reason) { result is :set_aside(kept) and kept.reason == reason }
  claim if result is :set_aside(kept) { kept.bytes == frame.bytes and kept.sender == sender }

  // A message that could be parsed is only set aside for a fault that it has.
  claim if frame.problem is none and syslog.parse(frame.bytes) returns message {
    if result is :set_aside(kept) { readings.has_fault(message, kept.reason) }
  }

  // A panic or an endless loop here would stop the messages after this one.
  claim never panics
  claim terminates

  if frame.problem is some(reason) { return set_aside(reason, frame.bytes, sender) }
  :filed(readings.of_message(syslog.parse(frame.bytes)) catch reason {
    return set_aside(reason, frame.bytes, sender)
  })
}

pub fn set_aside(reason: Reason, bytes: [u8], sender: Text?) -> Outcome {
  :set_aside(SetAside { reason, bytes, sender })
}

spec fn is_good(draft: Draft) -> Bool {
  readings.has_reading(draft.elements) and draft.timestamp != "-"
}

// Whether the reading has the elements' one artwork and one humidity, and this timestamp.
spec fn reports(elements: [Element], timestamp: [u8], reading: Reading) -> Bool {
  given(elements, "artwork") is [artwork]
    and artwork == reading.artwork
    and given(elements, "humidity") is [humidity]
    and readings.rounds_to(humidity, reading.humidity)
    and syslog.stands_for(timestamp, reading.taken_at)
}
