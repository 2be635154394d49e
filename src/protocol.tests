const digest = "ab".repeat(32)

test format_ranges {
  []                 => ""
  [4]                => " 4"
  [0, 1]             => " 0-1"
  [0, 1, 2, 5, 7, 8] => " 0-2 5 7-8"
}

test "a plan may be as large as the limits, and no larger" {
  expect parse_request("BEGIN a 17179869184 1048576 {digest}") is :begin(_, plan)
    and plan.piece_count() == 16_384
  expect parse_request("BEGIN a 16384 1 {digest}") is not none

  sizes = each("17179869185 1048576", "16385 1", "5 1048577", "0 1", "1 0", "-1 1", "1 1e3")
  expect parse_request("BEGIN a {sizes} {digest}") is none
}

test "a name is up to 128 plain characters" {
  expect parse_request("STATUS Acme_2026-v1.zip") == :status("Acme_2026-v1.zip")
  expect parse_request("STATUS {"a".repeat(128)}") is not none
  expect parse_request("STATUS {each("a".repeat(129), "a/b", "é", "a b", "")}") is none
}

test "a digest is 64 hex digits" {
  expect parse_request("BEGIN a 1 1 {digest.upper_ascii()}") is not none
  expect parse_request("BEGIN a 1 1 {each("ab", digest + "ab", "zz".repeat(32))}") is none
}

test "a request to take something back needs all of its words" {
  expect parse_request("WITHDRAW a 7 {digest}") == :withdraw("a", 7, [0xab; 32])
  expect parse_request("DROP a {digest}") == :drop("a", [0xab; 32])
  line = each(
    "DROP a",
    "DROP a ab",
    "SHOW",
    "SHOW a b",
    "WITHDRAW a 7",
    "WITHDRAW a -1 {digest}",
    "WITHDRAW a 7 ab",
  )
  expect parse_request(line) is none
}

test "a FILL has two names" {
  expect parse_request("FILL a b") == :fill("a", "b")
  expect parse_request(each("FILL", "FILL a", "FILL a b c", "FILL a/b c", "FILL a b/c")) is none
}
