// The RFC 5424 message format. Every part of the header is checked, but only what a reading needs
// is kept.
must not panic

import time
import ./reasons { Reason }
import ./structured_data { Element }

// These limits are the RFC's.
const max_priority = 191
const max_host_size = 255
const max_app_size = 48
const max_process_id_size = 128
const max_message_id_size = 32
const max_fraction_digits = 6

const printable = ascii_set_where(byte => byte is '!'..='~')
const digits = ascii_set_where(byte => byte is '0'..='9')

// A field is none if the sender wrote "-" for it.
pub data Message { timestamp: Moment?, host: Text?, elements: List<Element> }

// ## How a sensor writes it

// A message as the sensor has it. The header's fields are the bytes that it writes for them.
pub data Draft {
  priority: List<u8>,
  timestamp: List<u8>,
  host: List<u8>,
  app: List<u8>,
  process_id: List<u8>,
  message_id: List<u8>,
  elements: List<Element>,
  tail: List<u8>,  // all that follows the structured data
}

pub spec fn Draft.written(self) -> [u8] { @written_from(0) }

// What's written from one of the header's six fields on.
spec fn Draft.written_from(self, position: Int) -> [u8] {
  decreases 6 - position

  if position < 6 { return @field(position) + " " + @written_from(position + 1) }
  structured_data.written(@elements) + @tail
}

spec fn Draft.field(self, position: Int) -> [u8] {
  match position {
    0 => "<" + @priority + ">1"
    1 => @timestamp
    2 => @host
    3 => @app
    4 => @process_id
    else => @message_id
  }
}

// Whether it follows the RFC, apart from any line ending. The values and the free text may hold
// anything.
pub spec fn Draft.is_valid(self) -> Bool {
  @priority.size <= 3
    and @priority.parse_digits(10) is some(number)
    and number <= 191
    and (@timestamp == "-" or is_timestamp(@timestamp))
    and is_field(@host)
    and @host.size <= 255
    and is_field(@app)
    and @app.size <= 48
    and is_field(@process_id)
    and @process_id.size <= 128
    and is_field(@message_id)
    and @message_id.size <= 32
    and structured_data.is_tail(@tail)
    and every element in @elements { structured_data.has_valid_names(element) }
}

pub spec fn Draft.is_sent_as(self, bytes: [u8]) -> Bool { @is_valid() and bytes == @written() }

// Whether `message` has what the sensor meant.
pub spec fn Draft.is_read_as(self, message: Message) -> Bool {
  message.elements == @elements
    and (if message.timestamp is some(moment) {
      stands_for(@timestamp, moment)
    } else {
      @timestamp == "-"
    })
    and (if message.host is some(host) { host == @host and host != "-" } else { @host == "-" })
}

spec fn is_field(field: [u8]) -> Bool {
  field.size > 0 and every byte in field { '!' <= byte <= '~' }
}

// A real time, in the form that section 6.2.3 gives.
pub spec fn is_timestamp(field: [u8]) -> Bool {
  is_in_form(field) and time.is_valid_timestamp(field)
}

spec fn is_in_form(field: [u8]) -> Bool {
  offset_start = field.size - if field.last() is some('Z') { 1 } else { 6 }
  if offset_start < 19 { return false }

  fraction = field[19..offset_start]
  offset = field[offset_start..]
  is_between(field[..19], "0000-00-00T00:00:00", "9999-99-99T99:99:59")
    and (fraction.size == 0
      or (2 <= fraction.size <= 7
        and fraction[0] == '.'
        and every i in 1..fraction.size { '0' <= fraction[i] <= '9' }))
    and (offset == "Z"
      or is_between(offset, "+00:00", "+29:59")
      or is_between(offset, "-00:00", "-29:59"))
}

spec fn is_between(bytes: [u8], lowest: [u8], highest: [u8]) -> Bool {
  bytes.size == lowest.size == highest.size
    and every i in 0..bytes.size { lowest[i] <= bytes[i] <= highest[i] }
}

pub spec fn stands_for(timestamp: [u8], moment: Moment) -> Bool {
  time.parsed_timestamp(timestamp) is some((seconds, nanoseconds, _))
    and moment.micros() == seconds * 1_000_000 + nanoseconds / 1000
}

// What follows that many spaces. The timestamp comes after one, and the structured data after six.
pub spec fn after_spaces(bytes: [u8], count: Int) -> [u8] {
  if count <= 0 { bytes } else { after_spaces(bytes, count - 1).cut(' ').1 else [] }
}

// ## Reading it

pub fn parse(input: [u8]) -> Message {
  // **Messages.** One that follows the RFC is accepted, and read as the sensor meant it.
  claim every draft: Draft {
    if draft.is_sent_as(input) { succeeds and draft.is_read_as(result) }
  }

  claim if succeeds { input.starts_with("<") }

  // In any input at all, the timestamp and the elements come from their own places.
  claim if succeeds and result.timestamp is some(moment) {
    stands_for(after_spaces(input, 1).cut(' ').0, moment)
  }

  claim if succeeds {
    structured_data.loosely_spells(after_spaces(input, 6), result.elements)
  }

  (opening, after_opening) = cut_field(input)
  if not is_priority_and_version(opening) { fail Reason.bad_header }

  (timestamp, after_timestamp) = cut_field(after_opening)
  (host, after_host) = cut_name(after_timestamp, max_host_size)
  (_, after_app) = cut_name(after_host, max_app_size)
  (_, after_process_id) = cut_name(after_app, max_process_id_size)
  (_, after_header) = cut_name(after_process_id, max_message_id_size)
  prove every draft: Draft {
    if draft.is_sent_as(input) {
      after_header == draft.written_from(6) and structured_data.spells(after_header, draft.elements)
    }
  }

  Message {
    timestamp: if timestamp == "-" { none } else { parse_timestamp(timestamp) },
    host: if host == "-" { none } else { host.utf8_lossy() },
    elements: structured_data.parse(after_header),
  }
}

// Returns a field of the header, and what follows the space that ends it.
fn cut_field(input: [u8]) -> ([u8], [u8]) {
  claim if succeeds { input.cut(' ') == (result.0, some(result.1)) }
  claim every draft: Draft {
    every position in 0..6 {
      if draft.is_valid() and input == draft.written_from(position) {
        succeeds
          and result.0 == draft.field(position)
          and result.1 == draft.written_from(position + 1)
      }
    }
  }

  size = input.skip(0, printable)
  prove every draft: Draft {
    every position in 0..6 {
      if draft.is_valid() { is_field(draft.field(position)) }
    }
  }

  prove every field: List<u8> {
    if is_field(field) and input.starts_with(field + " ") { size == field.size }
  }

  if size == 0 or input.get(size) is not some(' ') { fail Reason.bad_header }
  (input[..size], input[size + 1..])
}

fn cut_name(input: [u8], max_size: Int) -> ([u8], [u8]) {
  (name, rest) = cut_field(input)
  if name.size > max_size { fail Reason.bad_header }
  (name, rest)
}

// As in "<134>1".
fn is_priority_and_version(field: [u8]) -> Bool {
  priority = field.strip_prefix("<")?.strip_suffix(">1") else return false
  priority.size <= 3 and priority.parse_digits(10) is some(number) and number <= max_priority
}

pub fn parse_timestamp(field: [u8]) -> Moment {
  claim succeeds == is_timestamp(field)
  claim if succeeds { stands_for(field, result) }

  if not has_timestamp_form(field) { fail Reason.bad_timestamp }
  time.parse(field) else fail Reason.bad_timestamp
}

// `time.parse` takes more than RFC 5424 allows, such as a leap second or an offset with no colon.
fn has_timestamp_form(field: [u8]) -> Bool {
  claim result == is_in_form(field)

  var rest = strip_form(field, "9999-99-99T99:99:59") else return false
  if rest.strip_prefix(".") is some(fraction) {
    size = fraction.skip(0, digits)
    if not (1 <= size <= max_fraction_digits) { return false }
    rest = fraction[size..]
  }

  offset = strip_form(rest, "Z") else strip_form(rest, "+29:59") else strip_form(rest, "-29:59")
  offset is some([])
}

// Like `strip_prefix`, but a digit in `form` stands for any digit up to that one.
fn strip_form(input: [u8], form: Str) -> [u8]? {
  claim (result is not none)
    == (form.size <= input.size and every at in 0..form.size {
      (if '0' <= form[at] <= '9' { '0' } else { form[at] }) <= input[at] <= form[at]
    })

  claim if result is some(rest) { rest == input[form.size..] }

  if input.size < form.size { return none }
  for at, wanted in form.bytes {
    lowest: u8 = if wanted.is_digit() { '0' } else { wanted }
    if not (lowest <= input[at] <= wanted) { return none }
  }

  input[form.size..]
}

// The claims would say nothing if no real message were a valid draft, so here is one.
pub proof fn a_real_message_is_a_draft(draft: Draft) {
  require draft.priority == "134", draft.timestamp == "2027-01-06T10:00:00+01:00"
  require draft.host == "case-4",
    draft.app == "hygro",
    draft.process_id == "-",
    draft.message_id == "-"
  require draft.elements is [element]
    and element.id == "a@1"
    and element.parameters is [parameter]
    and parameter.name == "b"
    and parameter.value == `"]`
  require draft.tail == " hi"

  claim draft.is_valid()
  claim draft.written() == `<134>1 2027-01-06T10:00:00+01:00 case-4 hygro - - [a@1 b="\"\]"] hi`
}
