import ./layout
import ./test_setup { rows_for }

test "an unreadable entry is never merged, however clear its meaning" {
  found = rows_for("2007TA418\n2007 TA418\n2007TA418")
  expect found.map(row => layout.target_text(row, :readable)) == ["2007 TA418", "?", "?"]
}

// Numbers the lines that have something before any comment, a character at a time.
fn occupied_lines(list: Str) -> List<Int> {
  var numbers = List<Int>(), number = 1, in_comment = false, after_cr = false
  for character in list.trim_prefix("\u{feff}").trim_prefix("\u{feff}").chars {
    if character is '\n'..='\r' | '\u{85}' | '\u{2028}' | '\u{2029}' {
      if not (after_cr and character == '\n') { number += 1 }
      in_comment = false
    } else if character == '#' {
      in_comment = true
    } else if not in_comment and not character.is_space() {
      _ = numbers.push_unique(number)
    }

    after_cr = character == '\r'
  }

  numbers
}

test "a damaged list has each entry in exactly one row" (damage: List<(u16, u8)>) {
  var list = copy "433\n(433) # Eros\nK07Tf8A\n2007 TA418\n_QC0aEM\n~AZaz\nA898 PA\n2040 P-L".bytes
  for (position, byte) in damage { list[Int(position) % list.size] = byte }
  text = list.utf8_lossy()

  found = rows_for(text, "433 = A898 PA")
  expect found.flat_map(row => row.entries).filter_map(entry => entry.line_number).sorted()
    == occupied_lines(text)
  expect layout.target_table(found).lines().size
    == 1 + found.size + found.sum(row => row.marks.size)
}
