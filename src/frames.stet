// Octet counting (RFC 6587, section 3.4.1): each message comes after its length and a space.
must not panic

import ./reasons { Reason }

const max_message_size = 65_536
const max_length_digits = 9
const kept_of_long_message = 1024
const digits = ascii_set_where(byte => byte is '0'..='9')
const line_endings = ascii_set("\r\n")

// - With no problem, `bytes` is the message.
// - If it's `:too_long`, `bytes` is the message's start, and the rest may not have arrived yet.
// - If it's `:bad_length`, `bytes` ends at the first wrong byte. Nothing after that can be trusted,
//   since there's no telling where the next message begins.
pub data Frame {
  bytes: [u8],
  problem: Reason?,
  size: Size,  // how much of the stream it takes, with its length
}

// How many CRs and LFs `input` begins with. Before a length, they're part of no frame.
pub fn gap_size(input: [u8]) -> Size { input.skip(0, line_endings) }

// Returns the frame that `input` begins with, or none if more has to arrive first. Pass over any
// gap before you call this.
pub fn first(input: [u8]) -> Frame? {
  // A message is never made from anything but its own bytes, all of them.
  claim if result is some(frame) and frame.problem is none {
    frame.size <= input.size and input[..frame.size] == framed(frame.bytes)
  }

  // streams.stet has what follows from this, such as that it doesn't matter where a stream is cut.
  claim result == leading_frame(input)

  head = input.first_items(max_length_digits)
  digit_count = if head.starts_with("0") { 0 } else { head.skip(0, digits) }
  prove length_digits(input) == digit_count
  after_digits = try input.get(digit_count)
  start = digit_count + 1
  if after_digits != ' ' { return bad_length(input[..start]) }
  prove (input[..digit_count].parse_digits(10) is none) == (digit_count == 0)
  length = input[..digit_count].parse_digits(10) else return bad_length(input[..start])
  proof one_decimal(input[..digit_count])

  prove length == value_of_digits(input[..digit_count], 10) and length <= 999_999_999
  is_too_long = length > max_message_size
  kept = if is_too_long { kept_of_long_message } else { length }
  Frame {
    bytes: try input.slice(start, start + kept),
    problem: if is_too_long { :too_long } else { none },
    size: start + length,
  }
}

fn bad_length(bytes: [u8]) -> Frame { Frame { bytes, problem: :bad_length, size: bytes.size } }

// A web page can have its visitor's browser send a request to any port. A method made of digits
// would pass for a length, and then the path, which begins with a slash, is the first message.
pub fn ends_connection(frame: Frame, is_first: Bool) -> Bool {
  frame.problem is some(:bad_length) or (is_first and frame.bytes.starts_with("/"))
}

// What `first` finds, for a stream of any size.
pub spec fn leading_frame(stream: [u8]) -> Frame? {
  digit_count = length_digits(stream)
  start = digit_count + 1
  if stream.size < start { return none }
  if digit_count == 0 or stream[digit_count] != ' ' {
    return as_frame(stream[..start], :bad_length, start)
  }

  length = value_of_digits(stream[..digit_count], 10)
  problem: Reason? = if length > 65_536 { :too_long } else { none }
  kept = if problem is none { length } else { 1024 }
  if stream.size < start + kept { return none }
  as_frame(stream[start..start + kept], problem, start + length)
}

// These tests always pass. They let a proof's stream be longer than any list that code can hold.
spec fn as_frame(bytes: [u8], problem: Reason?, size: Int) -> Frame? {
  if bytes.size <= Size.max_items() and 0 <= size <= Size.max_items() {
    Frame { bytes, problem, size }
  } else {
    none
  }
}

// How many of the stream's first bytes may be a length.
spec fn length_digits(stream: [u8]) -> Int {
  if stream.starts_with("0") { 0 } else { min(stream.skip(0, ascii_set("0123456789")), 9) }
}

// How a sensor sends a message.
pub spec fn framed(message: [u8]) -> [u8] { signed_decimal(message.size) + [' '] + message }

// Unless its length is bad, a frame's message begins straight after the stream's first space.
pub proof fn message_follows_first_space(stream: [u8], space: Int) {
  require 0 <= space < stream.size - 1, stream[space] == ' '
  require every i in 0..space { stream[i] != ' ' }

  claim if leading_frame(stream) is some(frame) and frame.problem is not some(:bad_length) {
    frame.bytes.size > 0 and frame.bytes[0] == stream[space + 1]
  }

  spec digit_count = length_digits(stream)
  prove if digit_count > 0 { value_of_digits(stream[..digit_count], 10) > 0 }
}
