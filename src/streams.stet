// What the messages of a whole connection are. It's all for proofs, and none of it is built.
import ./frames { Frame, framed, leading_frame }

// The frame that comes after `count` others, or none if the stream doesn't have it yet. This
// depends only on the bytes, and not on the reads that brought them.
pub spec fn frame_after(stream: [u8], count: Int) -> Frame? {
  frame_at(stream, try end_of_frames(stream, count))
}

// Where the first `count` frames end. That's past the end of the stream if the last is too long
// and is still arriving. Nothing comes after a bad length.
pub spec fn end_of_frames(stream: [u8], count: Int) -> Int? {
  if count <= 0 { return 0 }
  start = try end_of_frames(stream, count - 1)
  frame = try frame_at(stream, start)
  if frame.problem is some(:bad_length) { none } else { start + frame.size }
}

pub spec fn frame_at(stream: [u8], start: Int) -> Frame? {
  if 0 <= start <= stream.size { leading_frame(stream[start..]) } else { none }
}

// **Split or packed.** Wherever a stream is cut, each frame that's found in the part before the cut
// is the one that the whole stream has there.
pub proof fn cuts_change_nothing(arrived: [u8], whole: [u8], count: Int) {
  require arrived.is_prefix_of(whole)

  claim if end_of_frames(arrived, count) is some(end) { end_of_frames(whole, count) == some(end) }
  claim if frame_after(arrived, count) is some(frame) { frame_after(whole, count) == some(frame) }

  if count > 0 { cuts_change_nothing(arrived, whole, count - 1) }
}

// **Later messages.** Each message that a sensor sends is found in its turn, whatever the ones
// before it hold, and even if they're too long. A length has at most nine digits.
pub proof fn messages_read_back(stream: [u8], messages: [List<u8>], count: Int) {
  require every message in messages { 1 <= message.size <= 999_999_999 }
  require stream.starts_with(messages.flat_map(message => framed(message)))
  require 0 <= count < messages.size

  spec message = messages[count]

  claim frame_after(stream, count) is some(frame) and is_frame_of(frame, message)
  claim end_of_frames(stream, count + 1)
    == some(messages[..count + 1].flat_map(each => framed(each)).size)

  if count > 0 { messages_read_back(stream, messages, count - 1) }
  spec earlier = messages[..count].flat_map(each => framed(each))
  one_reads_back(stream[earlier.size..], message)
}

spec fn is_frame_of(frame: Frame, message: [u8]) -> Bool {
  if message.size <= 65_536 {
    frame.problem is none and frame.bytes == message
  } else {
    frame.problem is some(:too_long) and frame.bytes == message[..1024]
  }
}

proof fn one_reads_back(stream: [u8], message: [u8]) {
  require 1 <= message.size <= 999_999_999, stream.starts_with(framed(message))

  claim leading_frame(stream) is some(frame)
    and is_frame_of(frame, message)
    and frame.size == framed(message).size

  spec length = decimal(message.size)
  prove length.size <= 9 and length[0] != '0'
  prove stream[..length.size] == length and stream[length.size] == ' '
}
