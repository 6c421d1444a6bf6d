import time
import ./samples { Piece, joined, quoted }

fn reading_in(elements: Str) -> Reading {
  of_message(syslog.parse("<134>1 2027-01-06T10:00:00+01:00 case-4 hygro - - {elements}"))
}

fn reading_with(parameters: Str) -> Reading { reading_in("[chamber@32473 {parameters}]") }

fn artwork_of(value: Str) -> Text {
  reading_with("artwork={quoted(value)} humidity=\"1\"").artwork
}

fn humidity_of(value: Str) -> Humidity {
  reading_with("artwork=\"a\" humidity=\"{value}\"").humidity
}

test "a reading has the message's artwork, humidity, timestamp and host" {
  taken_at = time.parse("2027-01-06T09:00:00Z") else panic("that's a time")
  expect reading_with(`humidity="48.5" celsius="19" artwork="1924.7"`)
    == Reading { artwork: "1924.7", humidity: 48.5, taken_at, sensor: "case-4" }
}

test "other elements and the free text don't count" {
  other = `[loan@32473 artwork="other" humidity="1"]`
  chamber = `[chamber@32473 artwork="vase" humidity="50"]`
  reading = reading_in(each(other + chamber, chamber + other, "{chamber} {chamber}"))
  expect reading.artwork == "vase" and reading.humidity == 50
  expect reading_in(each("-", other, "- {chamber}", "{other} {chamber}")) fails :no_artwork
}

test "a message has to give its artwork and its humidity once each, in one element" {
  expect reading_with(each(`humidity="1"`, `Artwork="a" humidity="1"`)) fails :no_artwork
  expect reading_with(`artwork="a"`) fails :no_humidity
  expect reading_with(`artwork="a" humidity="1" artwork="b"`) fails :several_artworks
  expect reading_with(`artwork="a" humidity="1" humidity="2"`) fails :several_humidities
  expect reading_in(
    `[chamber@32473 artwork="a"][chamber@32473 humidity="1"]`
  ) fails :several_elements
}

test "a reading without the sensor's timestamp isn't given another" {
  message = syslog.parse(`<134>1 - - - - - [chamber@32473 artwork="a" humidity="1"]`)
  expect of_message(message) fails :no_timestamp
}

test "an artwork's identifier has to be clear" {
  clear = each("a", "Ölskizze 3/b", `"Study" [verso]`, "n".repeat(256))
  expect artwork_of(clear) == clear
  for unclear in ["", " ", " a", "a ", "a\u{a0}", "a\nb", "a\u{0}", "a\u{202e}b", "n".repeat(257)] {
    expect artwork_of(unclear) fails :unclear_artwork
  }
}

// Whether the character leaves no ink, going by Unicode's tables. A space is left out, since it
// shows between two words.
fn leaves_no_ink(char: Char, ignorable: [Int]) -> Bool {
  is_ignorable = ignorable.chunks(2).any(range => range[0] <= Int(char) <= range[1])
  is_ignorable
    or unicode.category(char) is :control | :format | :line_separator | :paragraph_separator
    or char == '\u{2800}'                   // the Braille cell with no dots
    or char is '\u{10fe80}'..='\u{10feff}'  // Stet's stand-ins for bytes that aren't UTF-8
}

test "an identifier may have any character that shows, and none that doesn't" {
  ignorable = unicode.property_ranges("Default_Ignorable_Code_Point") else panic("it's a property")
  var misjudged = List<Text>()
  for code in 0..=0x10ffff {
    char = Char.of(u32(code)) else continue
    has_ink = not leaves_no_ink(char, ignorable)
    ends = ["{char}", "{char}vase", "vase{char}"]
    is_right = is_clear_identifier("va{char}se") == has_ink
      and ends.all(name => is_clear_identifier(name) == (has_ink and not char.is_space()))
    if not is_right { misjudged.push("U+{code.hex(4)}") }
  }

  expect (misjudged.size, misjudged.first()) == (0, none)
}

test "nothing in a value or the free text can choose the artwork" (
  name: List<Piece>,
  note: List<Piece>,
) {
  artwork = "<{joined(name.first_items(5))}>"
  noted = "note={quoted(joined(note))}"
  chamber = "[chamber@32473 {noted} artwork={quoted(artwork)} humidity=\"50\" {noted}]"
  reading = reading_in("[memo@32473 {noted}]{chamber} {joined(note)}")
  expect reading.artwork == artwork and reading.humidity == 50
}

test "a humidity is from 0 to 100, before any rounding" {
  expect humidity_of(each("0", "0.0", "-0.00", "0.004")) == 0
  expect humidity_of(each("100", "100.000", "0100", "99.995")) == 100
  for value in ["-1", "-0.001", "100.0000001", "101", "655.35", "9".repeat(40)] {
    expect humidity_of(value) fails :humidity_out_of_range
  }
}

test "a humidity is a plain decimal number" {
  for value in [
    "", "-", "NaN", "inf", "4e1", "+4", "--4", "45%", " 45", "45,5", ".5", "5.", "1.2.3",
  ] {
    expect humidity_of(value) fails :humidity_not_a_number
  }
}

type Thousandths = Int where 0 <= it < 100_000

test "a humidity is rounded to the nearest hundredth" (thousandths: Thousandths, more: u32) {
  text = "{thousandths / 1000}.{(thousandths % 1000).zero_pad(3)}{more}"
  expect humidity_of(text).units == (thousandths + 5) / 10
}

expect humidity_of("45.29999923706055") == 45.3
expect humidity_of("7.05") == 7.05
