fn expect_pair(designation: Designation, text: Str) {
  expect write(designation) == text
  expect parse(text) == designation
}

fn provisional(year: Year, letters: Str, cycle: Int) -> Designation {
  :provisional(Provisional { year, half_month: letters[0], order: letters[1], cycle })
}

test "permanent numbers, at each end of their three forms" {
  expect_pair(:numbered(1), "00001")
  expect_pair(:numbered(99_999), "99999")
  expect_pair(:numbered(100_000), "A0000")
  expect_pair(:numbered(359_999), "Z9999")
  expect_pair(:numbered(360_017), "a0017")
  expect_pair(:numbered(619_999), "z9999")
  expect_pair(:numbered(620_000), "~0000")
  expect_pair(:numbered(620_061), "~000z")
  expect_pair(:numbered(3_140_113), "~AZaz")
  expect_pair(:numbered(15_396_335), "~zzzz")
}

test "provisional designations" {
  expect_pair(provisional(1801, "AA", 0), "I01A00A")
  expect_pair(provisional(1995, "XL", 1), "J95X01L")
  expect_pair(provisional(1998, "SQ", 108), "J98SA8Q")
  expect_pair(provisional(2007, "TA", 418), "K07Tf8A")
  expect_pair(provisional(2007, "TA", 158), "K07TF8A")
  expect_pair(provisional(2099, "YZ", 619), "K99Yz9Z")
}

test "provisional designations with a cycle count above 619" {
  expect_pair(provisional(2026, "CA", 620), "_QC0000")
  expect_pair(provisional(2026, "CZ", 620), "_QC000O")
  expect_pair(provisional(2026, "CZ", 6190), "_QC0aEM")
  expect_pair(provisional(2026, "CL", 591_673), "_QCzzzz")
}

test "survey designations" {
  expect_pair(:survey(:palomar_leiden, 2040), "PLS2040")
  expect_pair(:survey(:first_trojan, 3138), "T1S3138")
  expect_pair(:survey(:second_trojan, 1010), "T2S1010")
  expect_pair(:survey(:third_trojan, 4101), "T3S4101")
}

test "a letter in the wrong case is refused" {
  expect parse(each("k07Tf8A", "K07tf8A", "K07Tf8a", "_Qc0000", "pls2040")) is none
}

test "other near misses are refused" {
  expect parse(each("", "00000", "0433", "A034O", "~000-", "é433")) is none
  expect parse(each("K07If8A", "K07Tf8I", "K07Zf8A", "H99A00A", "L00A00A", "K07TffA")) is none
  expect parse(each("K07Tf8AA", "_QI0000", "T4S1010", "PLS0999")) is none
}
