test "case, separators and leading zeros don't tell refs apart" {
  (a, b) = each(
    ("SO-0071", "so 71"),
    ("SO-0071", "SO71"),
    ("#0004711", "4711"),
    ("A-000-1", "a0/01"),
    ("É-1", "e\u{301}1"),
    ("注文００７１", "注文 71"),
  )
  expect parse(a) is not none and parse(a) == parse(b)
}

test "every run counts, with its order and its ends" {
  (a, b) = each(
    ("12-3", "1-23"),
    ("12-3", "123"),
    ("S-O-71", "SO-71"),
    ("SO-71", "71-SO"),
    ("SO-71", "SO-710"),
    ("SO-0", "SO"),
    ("0-71", "71"),
    ("É-1", "E-1"),
    ("注文-1", "請求-1"),
    ("कि-1", "का-1"),
  )
  expect parse(a) is not none and parse(b) is not none and parse(a) != parse(b)
}

test "a placeholder is no ref, but a ref may have one in it" {
  expect parse(each("", "--", "❌\u{fe0f}", "0", "0.00", "N/A", "n a", "No-ne", "T.B.D.")) is none
  expect parse(each("NA-1", "NA0", "0-TBD", "N", "NAN", "None yet", "010", "O")) is not none
}
