test "a length counts bytes, and a message may hold newlines and digits" {
  expect first("7 é\n1 x\n3 abc") == Frame { bytes: "é\n1 x\n", problem: none, size: 9 }
}

test "there's no frame until all of it has arrived" {
  expect first("12 hello, world".bytes[..each(0..15)]) is none
}

test "a bad length ends at its first wrong byte" {
  (input, bytes) = each(
    ("<134>1 -", "<"),
    ("1\n a", "1\n"),
    (" 1 a", " "),
    ("0 ", "0"),
    ("01 a", "0"),
    ("-1 a", "-"),
    ("12x a", "12x"),
    ("1234567890123 a", "1234567890"),
  )
  expect first(input) == Frame { bytes, problem: :bad_length, size: bytes.size }
}

test "a message may have 64 KiB, and a longer one is known by its start" {
  largest = "a".repeat(65_536)
  expect first("65536 {largest}") == Frame { bytes: largest, problem: none, size: 65_542 }

  start = "a".repeat(1024)
  expect first("65537 {start[1..]}") is none
  expect first("65537 {start}") == Frame { bytes: start, problem: :too_long, size: 65_543 }
  expect first("999999999 {largest}")
    == Frame { bytes: start, problem: :too_long, size: 1_000_000_009 }
}
