fn expect_pair(readable_text: Str, packed_text: Str) {
  expect parse(readable_text).map(found => Form.packed.write(found)) == packed_text
  expect parse(packed_text).map(found => Form.readable.write(found)) == readable_text
}

test "each kind of designation converts both ways" {
  expect_pair("(433)", "00433")
  expect_pair("(12345)", "12345")
  expect_pair("(15396335)", "~zzzz")
  expect_pair("1995 XA", "J95X00A")
  expect_pair("1998 SH162", "J98SG2H")
  expect_pair("2007 TA418", "K07Tf8A")
  expect_pair("2024 AB631", "_OA004S")
  expect_pair("2061 YL591673", "_zYzzzz")
  expect_pair("2040 P-L", "PLS2040")
  expect_pair("3138 T-1", "T1S3138")
  expect_pair("1010 T-2", "T2S1010")
  expect_pair("4101 T-3", "T3S4101")
}

test "a number needs no parentheses" {
  number = each(1, 433, 2007, 12_345, 100_345, 3_140_113)
  expect parse("{number}") == :numbered(number)
}

test "years before 1925 begin with A, and only those" {
  expect_pair("A801 AA", "I01A00A")
  expect_pair("A924 YE", "J24Y00E")
  expect_pair("1925 AA", "J25A00A")
  expect parse(each("1924 YE", "A925 AA", "A799 AA")) is none
}

test "near misses of a readable form are refused" {
  expect parse(each("0", "+433", "(433", "433)", "()", "(00433)", "(433) Eros")) is none
  expect parse(each("2007 IA", "2007 TI", "2007 ZA", "2007 ta418", "2007 T", "2007 ")) is none
  expect parse(each("2007TA418", "2007 TA0", "2007 TA018", "2007 Té", "0040 P-L")) is none
}

test "a designation that can't be packed is refused" {
  expect parse(each("15396336", "2100 AA", "1999 AA620", "2062 AA620", "2026 CM591673")) is none
  expect parse(each("", "2007 TA") + "9".repeat(30)) is none
}
