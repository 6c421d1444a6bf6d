// A humidity reading, and what counts as a clear artwork and a believable humidity.
must not panic

part proofs/readings

import unicode
import ./reasons { Reason }
import ./structured_data { Element }
import ./syslog { Message }

const chamber_id = "chamber@32473"
const max_artwork_size = 256
const blank_braille = '\u{2800}'

// Identifiers are compared byte for byte. So one with an invisible character or with a space at
// either end is refused, since it would start a second history that looks like the first.
pub type Artwork = Text where is_clear_identifier(it)

fn is_clear_identifier(text: Str) -> Bool {
  // The claims below share this function with the code, so these say what it means for ASCII.
  claim if text.is_ascii() {
    result
      == (1 <= text.size <= 256
        and text[0] != ' '
        and text[text.size - 1] != ' '
        and every byte in text.bytes { ' ' <= byte <= '~' })
  }

  1 <= text.size <= max_artwork_size
    and unicode.trim(text) == text
    and not text.chars.any(is_invisible)
}

fn is_invisible(char: Char) -> Bool {
  char.is_unsafe_to_print()
    or unicode.is_default_ignorable(char)
    or unicode.category(char) is :format
    or char == blank_braille
}

pub type Percent = Decimal(2)

// Relative humidity.
pub type Humidity = Percent where 0 <= it <= 100

pub data Reading {
  artwork: Artwork,
  humidity: Humidity,
  taken_at: Moment,  // by the sensor's clock
  sensor: Text?,     // its host name, if it gave one
}

// Returns the reading that a message reports, or fails with the reason to set it aside.
pub fn of_message(message: Message) -> Reading {
  // **Accepted.** A message is refused just if it isn't good, and for a fault that it does have.
  claim succeeds == (has_reading(message.elements) and message.timestamp is not none)
  claim if fails reason { has_fault(message, reason) }

  // **The right artwork.** The message names the reading's artwork, and no other.
  claim if succeeds {
    given(message.elements, "artwork") is [named] and named == result.artwork
  }

  claim if succeeds {
    message.timestamp == some(result.taken_at) and message.host == result.sensor
  }

  // Its humidity is the number that the message gives, to the nearest hundredth.
  claim if succeeds {
    given(message.elements, "humidity") is [number]
      and is_believable(number)
      and rounds_to(number, result.humidity)
  }

  element = chamber_element(message)
  artwork = only_value(element, "artwork", :no_artwork, :several_artworks)
  Reading {
    artwork: Artwork.of(artwork) else fail Reason.unclear_artwork,
    humidity: parse_humidity(only_value(element, "humidity", :no_humidity, :several_humidities)),
    taken_at: message.timestamp else fail Reason.no_timestamp,
    sensor: message.host,
  }
}

spec fn chambers(elements: [Element]) -> [Element] {
  elements.filter(element => element.id == "chamber@32473")
}

// All the values that the chamber elements give for `name`.
pub spec fn given(elements: [Element], name: Str) -> [Text] {
  chambers(elements).flat_map(element => {
    element.parameters.filter(parameter => parameter.name == name).map(parameter => parameter.value)
  })
}

// Whether there's one chamber element, with one clear artwork and one believable humidity.
pub spec fn has_reading(elements: [Element]) -> Bool {
  chambers(elements).size == 1
    and given(elements, "artwork") is [artwork]
    and is_clear_identifier(artwork)
    and given(elements, "humidity") is [humidity]
    and is_believable(humidity)
}

pub spec fn has_fault(message: Message, reason: Reason) -> Bool {
  artworks = given(message.elements, "artwork")
  humidities = given(message.elements, "humidity")
  match reason {
    :several_elements => chambers(message.elements).size > 1
    :no_artwork => artworks.size == 0
    :several_artworks => artworks.size > 1
    :unclear_artwork => artworks is [artwork] and not is_clear_identifier(artwork)
    :no_humidity => humidities.size == 0
    :several_humidities => humidities.size > 1
    :humidity_not_a_number => humidities is [humidity] and number_in(humidity) is none
    :humidity_out_of_range =>
      humidities is [humidity] and number_in(humidity) is not none and not is_believable(humidity)
    :no_timestamp => message.timestamp is none
    else => false
  }
}

fn chamber_element(message: Message) -> Element {
  match message.elements.filter(element => element.id == chamber_id) {
    [] => fail Reason.no_artwork
    [element] => element
    else => fail Reason.several_elements
  }
}

fn only_value(element: Element, name: Str, if_missing: Reason, if_repeated: Reason) -> Text {
  match element.parameters.filter(parameter => parameter.name == name) {
    [] => fail if_missing
    [parameter] => parameter.value
    else => fail if_repeated
  }
}

// An exact number, however many digits it has.
spec data Ratio { numerator: Int, denominator: Int }

// The number that a plain decimal stands for, such as 485/10 for "48.5", or none for other text.
spec fn number_in(text: [u8]) -> Ratio? {
  is_negative = text.size > 0 and text[0] == '-'
  (whole, after_point) = (if is_negative { text[1..] } else { text }).cut('.')
  fraction = after_point else ['0']
  if not are_digits(whole) or not are_digits(fraction) { return none }

  denominator = 10.power(fraction.size)
  magnitude = value_of_digits(whole, 10) * denominator + value_of_digits(fraction, 10)
  Ratio { numerator: if is_negative { -magnitude } else { magnitude }, denominator }
}

spec fn are_digits(text: [u8]) -> Bool {
  text.size > 0 and every byte in text { '0' <= byte <= '9' }
}

// Whether the text is a plain decimal from 0 to 100.
pub spec fn is_believable(text: [u8]) -> Bool {
  number_in(text) is some(number) and 0 <= number.numerator <= 100 * number.denominator
}

// Whether `humidity` is the hundredth that's nearest to the text's number, with a half going up.
pub spec fn rounds_to(text: [u8], humidity: Humidity) -> Bool {
  number_in(text) is some(number)
    and (2 * humidity.units - 1) * number.denominator <= 200 * number.numerator
    and 200 * number.numerator < (2 * humidity.units + 1) * number.denominator
}

// A sensor that prints a float may send many places, so this rounds to two, with a half going up.
// The range is checked first, so that 100.001 isn't rounded into it.
pub fn parse_humidity(text: Str) -> Humidity {
  claim succeeds == is_believable(text)
  claim if succeeds { rounds_to(text, result) }
  claim if fails reason {
    reason
      == if number_in(text) is none {
        Reason.humidity_not_a_number
      } else {
        Reason.humidity_out_of_range
      }
  }

  (whole, after_point) = text.trim_prefix("-").cut('.')
  fraction = after_point else "0"
  if not is_digits(whole) or not is_digits(fraction) { fail Reason.humidity_not_a_number }

  proof fraction_is_below_one(fraction)
  proof thousandths_bound_fraction(fraction)
  percent = whole.bytes.parse_digits_max(10, 100) else fail Reason.humidity_out_of_range
  is_whole = fraction.bytes.all(digit => digit == '0')
  is_below_zero = text.starts_with("-") and not (percent == 0 and is_whole)
  if is_below_zero or (percent == 100 and not is_whole) { fail Reason.humidity_out_of_range }

  hundredths = 100 * percent + 10 * digit_at(fraction, 0) + digit_at(fraction, 1)
  Percent.units(if digit_at(fraction, 2) >= 5 { hundredths + 1 } else { hundredths })
}

// One end of a safe range. It's written like a humidity, but has two places at most, since rounding
// would move the range.
pub fn parse_range_end(text: Str) -> Humidity? {
  if text.cut('.').1 is some(fraction) and fraction.size > 2 { return none }
  parse_humidity(text) catch _ { return none }
}

fn is_digits(text: Str) -> Bool {
  not text.is_empty() and text.bytes.all(byte => byte.is_digit())
}

// A fraction goes on with zeros after its last digit.
fn digit_at(fraction: Str, at: Size) -> Int {
  proved require is_digits(fraction)

  if at < fraction.size { Int(fraction[at] - '0') } else { 0 }
}
