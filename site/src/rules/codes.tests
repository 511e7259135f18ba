test "a code gives its size, colors, difficulty and number" {
  expect Code.parse("M4T-2718") == Code { kind: Kind {}, serial: 2718 }
  expect Code.parse("S3G-1")
    == Code { kind: Kind { size: :small, colors: 3, difficulty: :gentle }, serial: 1 }
  expect Code.parse("L5F-999999")
    == Code { kind: Kind { size: :large, colors: 5, difficulty: :fiendish }, serial: 999_999 }
}

test "any code can be typed in either case, with spaces around it" (code: Code) {
  for typed in [code.text(), " {code.text().lower_ascii()}  ", "\u{a0}{code.text()}\t"] {
    expect Code.parse(tidied(typed)) == code
  }
}

test "nothing else is a code" {
  mistakes = [
    "", " ", "7", "2027-01-08", "M6T-5", "M2T-5", "X4T-5", "M4X-5", "T4M-5", "M4T", "M4T-", "M4T5",
    "M4T-0", "M4T-007", "M4T-1000000", "M4T-99999999999999999999", "M4T-+5", "M4T--5", "M4T-5-5",
    "M4T- 5", "M4T -5", "M4T-5.0", "M4T-1_0", "M04T-5", "M4T-٥", "éT-5", "ſ4T-5",
  ]
  for typed in mistakes { expect Code.parse(tidied(typed)) is none }
}
