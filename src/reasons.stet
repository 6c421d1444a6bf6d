// Why a message is set aside. The names are saved and shown, so keep them as they are.

pub table Reason      | explanation: Str {
  bad_header | "The message doesn't begin with an RFC 5424 header."
  bad_timestamp | "The timestamp isn't a real time, written as RFC 5424 says."
  bad_structured_data | "The structured data isn't written as RFC 5424 says."
  unclosed_value      | "A value has no closing quote."
  unescaped_bracket   | "A value has a closing bracket with no backslash before it."
  value_not_utf8      | "A value isn't UTF-8."
}
