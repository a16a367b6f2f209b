test "of all characters, just seven end a line and its comment" {
  var ends = ""
  for code in 0..=0x10_ffff {
    character = Char.of(u32(code)) else continue
    if with_content("1 #{character}2").size > 1 { ends.push_char(character) }
  }

  expect ends == "\n\u{b}\u{c}\r\u{85}\u{2028}\u{2029}"
}
