// The RFC 5424 message format. Every part of the header is checked, but only what a reading needs
// is kept.
must not panic

import time
import ./reasons { Reason }
import ./structured_data { Element }

// These limits are the RFC's.
const max_priority = 191
const max_host_size = 255
const max_app_size = 48
const max_process_id_size = 128
const max_message_id_size = 32
const max_fraction_digits = 6

const printable = ascii_set_where(byte => byte is '!'..='~')
const digits = ascii_set_where(byte => byte is '0'..='9')

// A field is none if the sender wrote "-" for it.
pub data Message { timestamp: Moment?, host: Text?, elements: List<Element> }

pub fn parse(input: [u8]) -> Message {
  (opening, after_opening) = cut_field(input)
  if not is_priority_and_version(opening) { fail Reason.bad_header }

  (timestamp, after_timestamp) = cut_field(after_opening)
  (host, after_host) = cut_name(after_timestamp, max_host_size)
  (_, after_app) = cut_name(after_host, max_app_size)
  (_, after_process_id) = cut_name(after_app, max_process_id_size)
  (_, after_header) = cut_name(after_process_id, max_message_id_size)

  Message {
    timestamp: if timestamp == "-" { none } else { parse_timestamp(timestamp) },
    host: if host == "-" { none } else { host.utf8_lossy() },
    elements: structured_data.parse(after_header),
  }
}

// Returns a field of the header, and what follows the space that ends it.
fn cut_field(input: [u8]) -> ([u8], [u8]) {
  size = input.skip(0, printable)
  if size == 0 or input.get(size) is not some(' ') { fail Reason.bad_header }
  (input[..size], input[size + 1..])
}

fn cut_name(input: [u8], max_size: Int) -> ([u8], [u8]) {
  (name, rest) = cut_field(input)
  if name.size > max_size { fail Reason.bad_header }
  (name, rest)
}

// As in "<134>1".
fn is_priority_and_version(field: [u8]) -> Bool {
  priority = field.strip_prefix("<")?.strip_suffix(">1") else return false
  priority.size <= 3 and priority.parse_digits(10) is some(number) and number <= max_priority
}

fn parse_timestamp(field: [u8]) -> Moment {
  if not has_timestamp_form(field) { fail Reason.bad_timestamp }
  time.parse(field) else fail Reason.bad_timestamp
}

// `time.parse` takes more than RFC 5424 allows, such as a leap second or an offset with no colon.
fn has_timestamp_form(field: [u8]) -> Bool {
  var rest = strip_form(field, "9999-99-99T99:99:59") else return false
  if rest.strip_prefix(".") is some(fraction) {
    size = fraction.skip(0, digits)
    if not (1 <= size <= max_fraction_digits) { return false }
    rest = fraction[size..]
  }

  offset = strip_form(rest, "Z") else strip_form(rest, "+29:59") else strip_form(rest, "-29:59")
  offset is some([])
}

// Like `strip_prefix`, but a digit in `form` stands for any digit up to that one.
fn strip_form(input: [u8], form: Str) -> [u8]? {
  if input.size < form.size { return none }
  for at, wanted in form.bytes {
    lowest: u8 = if wanted.is_digit() { '0' } else { wanted }
    if not (lowest <= input[at] <= wanted) { return none }
  }

  input[form.size..]
}
