// What the messages of a whole connection are. It's all for proofs, and none of it is built.
import ./frames { Frame, framed, leading_frame }

// The frame that comes after `count` others, or none if the stream doesn't have it yet. This
// depends only on the bytes, and not on the reads that brought them.
pub spec fn frame_after(stream: [u8], count: Int) -> Frame? {
  frame_at(stream, past_line_endings(stream, try end_of_frames(stream, count)))
}

// Where the first `count` frames end. That's past the end of the stream if the last is too long
// and is still arriving. Nothing comes after a frame that's the last.
spec fn end_of_frames(stream: [u8], count: Int) -> Int? {
  if count <= 0 { return 0 }
  start = past_line_endings(stream, try end_of_frames(stream, count - 1))
  frame = try frame_at(stream, start)
  if is_last(frame, count - 1) { none } else { start + frame.size }
}

// Whether a frame that has `count` others before it ends the connection.
pub spec fn is_last(frame: Frame, count: Int) -> Bool {
  frame.problem is some(:bad_length) or (count == 0 and frame.bytes.starts_with("/"))
}

// Whether only line endings come between the end of the first `count` frames and `at`.
pub spec fn is_in_gap(stream: [u8], count: Int, at: Int) -> Bool {
  end_of_frames(stream, count) is some(end) and end <= at <= past_line_endings(stream, end)
}

spec fn past_line_endings(stream: [u8], at: Int) -> Int {
  if 0 <= at <= stream.size { stream.skip(at, ascii_set("\r\n")) } else { at }
}

pub spec fn frame_at(stream: [u8], start: Int) -> Frame? {
  if 0 <= start <= stream.size { leading_frame(stream[start..]) } else { none }
}

// The next frame can be found from anywhere in the gap before it.
pub proof fn next_frame(stream: [u8], count: Int, at: Int) {
  claim if count >= 0 and is_in_gap(stream, count, at) and 0 <= at <= stream.size {
    rest = stream[at..]
    gap = rest.skip(0, ascii_set("\r\n"))
    frame_after(stream, count) == leading_frame(rest[gap..])
      and if leading_frame(rest[gap..]) is some(frame) and not is_last(frame, count) {
        is_in_gap(stream, count + 1, at + gap + frame.size)
      }
  }
}

// **Split or packed.** Wherever a stream is cut, each frame that's found in the part before the cut
// is the one that the whole stream has there.
pub proof fn cuts_change_nothing(arrived: [u8], whole: [u8], count: Int) {
  require arrived.is_prefix_of(whole)

  claim if end_of_frames(arrived, count) is some(end) { end_of_frames(whole, count) == some(end) }
  claim every at: Int {
    if is_in_gap(arrived, count, at) { is_in_gap(whole, count, at) }
  }

  claim if frame_after(arrived, count) is some(frame) { frame_after(whole, count) == some(frame) }
  claim every start: Int {
    if frame_at(arrived, start) is some(frame) { frame_at(whole, start) == some(frame) }
  }

  if count > 0 { cuts_change_nothing(arrived, whole, count - 1) }
}

// A message, and the line endings that a sensor puts before its length.
pub data Sent { gap: List<u8>, message: List<u8> }

// A length has at most nine digits.
spec fn Sent.is_valid(self) -> Bool {
  1 <= @message.size <= 999_999_999 and every byte in @gap { byte is '\r' | '\n' }
}

spec fn written(sent: Sent) -> [u8] { sent.gap + framed(sent.message) }

// **Later messages.** Each message that a sensor sends is found in its turn, with just its own
// bytes. That's so whatever the ones before it hold, even if they're too long, and whatever line
// endings come between them. Only a first message that begins with a slash hides the rest.
pub proof fn messages_read_back(stream: [u8], all_sent: [Sent], count: Int) {
  require every sent in all_sent { sent.is_valid() }
  require stream.starts_with(all_sent.flat_map(written))
  require 0 <= count < all_sent.size
  require count == 0 or not all_sent[0].message.starts_with("/")

  spec sent = all_sent[count]

  claim frame_after(stream, count) is some(frame) and is_frame_of(frame, sent.message)
  claim if not all_sent[0].message.starts_with("/") {
    end_of_frames(stream, count + 1) == some(all_sent[..count + 1].flat_map(written).size)
  }

  if count > 0 { messages_read_back(stream, all_sent, count - 1) }
  spec end = all_sent[..count].flat_map(written).size
  gap_is_passed_over(stream, end, sent)
  one_reads_back(stream[end + sent.gap.size..], sent.message)
}

proof fn gap_is_passed_over(stream: [u8], at: Int, sent: Sent) {
  require sent.is_valid(), 0 <= at <= stream.size, stream[at..].starts_with(written(sent))

  claim past_line_endings(stream, at) == at + sent.gap.size
  claim stream[at + sent.gap.size..].starts_with(framed(sent.message))
}

spec fn is_frame_of(frame: Frame, message: [u8]) -> Bool {
  if message.size <= 65_536 {
    frame.problem is none and frame.bytes == message
  } else {
    frame.problem is some(:too_long) and frame.bytes == message[..1024]
  }
}

proof fn one_reads_back(stream: [u8], message: [u8]) {
  require 1 <= message.size <= 999_999_999, stream.starts_with(framed(message))

  claim leading_frame(stream) is some(frame)
    and is_frame_of(frame, message)
    and frame.size == framed(message).size

  spec length = decimal(message.size)
  prove length.size <= 9 and length[0] != '0'
  prove stream[..length.size] == length and stream[length.size] == ' '
}

// A page can choose its request's method and all that follows, but the path begins with a slash.
pub spec fn is_web_request(stream: [u8]) -> Bool {
  stream.cut(' ').1 is some(path) and path.starts_with("/")
}

// All that's found in a web request is a bad length, or its path.
pub proof fn web_request_has_no_message(stream: [u8], count: Int) {
  require count >= 0

  claim if is_web_request(stream) and frame_after(stream, count) is some(frame) {
    is_last(frame, 0)
  }

  claim if is_web_request(stream) and count > 0 { end_of_frames(stream, count) is none }

  if count > 0 { web_request_has_no_message(stream, count - 1) }
  if is_web_request(stream) { path_comes_first(stream, past_line_endings(stream, 0)) }
}

proof fn path_comes_first(stream: [u8], start: Int) {
  require is_web_request(stream), 0 <= start <= stream.size
  require every i in 0..start { stream[i] != ' ' }

  claim if leading_frame(stream[start..]) is some(frame) { is_last(frame, 0) }

  spec space = stream.cut(' ').0.size
  frames.message_follows_first_space(stream[start..], space - start)
}
