// Why a message is set aside. The names are saved and shown, so keep them as they are.

pub table Reason        | explanation: Str {
  bad_length            | "The message doesn't begin with its length, so the connection was closed."
  too_long              | "The message is over 64 KiB, and only its start was kept."
  cut_off               | "The connection ended before all of the message had arrived."
  bad_header            | "The message doesn't begin with an RFC 5424 header."
  bad_timestamp         | "The timestamp isn't a real time, written as RFC 5424 says."
  bad_structured_data   | "The structured data isn't written as RFC 5424 says."
  unclosed_value        | "A value has no closing quote."
  unescaped_bracket     | "A value has a closing bracket with no backslash before it."
  value_not_utf8        | "A value isn't UTF-8."
  several_elements      | "The message has more than one chamber@32473 element."
  no_artwork            | "The message has no artwork in a chamber@32473 element."
  several_artworks      | "The message gives an artwork more than once."
  unclear_artwork       | "The artwork is empty or too long, or has an invisible character or a space at one end."
  no_humidity           | "The message has no humidity in a chamber@32473 element."
  several_humidities    | "The message gives a humidity more than once."
  humidity_not_a_number | "The humidity isn't a plain decimal number, such as 48.5."
  humidity_out_of_range | "The humidity isn't from 0 to 100 percent."
  no_timestamp          | "The sensor gave no timestamp."
}
