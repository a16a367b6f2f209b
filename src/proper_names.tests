test "a name has two letters of any script, and may have marks, spaces and some punctuation" {
  expect is_name(
    each("Io", "io", "iO", "EROS", "van Gogh", "Šteins", "S\u{30c}teins", "北京", "ÅÖ")
  )
  expect is_name(each("Kamo`oalewa", "'Aylo'chaxnim", "d’Arrest", "Mr. Spock", "G!kun||'homdima"))
  expect is_name(each("Saint-Exupéry", "p-l", "A B", "AB.", "राम", "ab\u{20dd}"))
}

test "nothing else is a name" {
  expect not is_name(each("", "E", "É", "E\u{301}", "E.", "--", "IO", "P-L", "T-1"))
  expect not is_name(each(" Eros", "Eros ", "van  Gogh", "van\tGogh", "van\u{a0}Gogh"))
  expect not is_name(each("d‘Arrest", "Er\u{fffd}s", "Er\u{200e}os", "Eros²", "a\u{2013}b"))
}

test "of ASCII, a name has only letters, spaces and six signs" {
  var others = ""
  for byte in u8(0)..=u8(127) {
    if is_name("a{Char(byte)}b") and not byte.is_letter() { others.push(byte) }
  }

  expect others == " !'-.`|"
}

test "names match ignoring ASCII case, and otherwise exactly" {
  var names = ProperNames()
  names.give("Šteins", 2867)
  names.give("d'Arrest", 9133)
  expect names.gives("ŠTEINS", 2867) and names.gives("D'arrest", 9133)
  expect not names.gives("Šteins", 9133)
  expect names.numbers_of(each("šteins", "S\u{30c}teins", "Steins", "d’Arrest", "dArrest")) is none
}
