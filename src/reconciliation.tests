import ./alias_list

fn rows_for(list: Str, alias_text: Str = "") -> List<Row> {
  rows(entries.from_list(list), alias_list.parse(alias_text))
}

fn marks_for(list: Str, alias_text: Str = "") -> List<Text> {
  rows_for(list, alias_text).flat_map(row => row.marks)
}

test "a guess that's on either list is preferred" {
  reason = "Unreadable: the century is a capital I, J or K."
  expect marks_for("k07tf8a") == ["{reason} Did you mean K07TF8A or K07Tf8A?"]
  expect marks_for("k07tf8a\n2007 TA418") == ["{reason} Did you mean K07Tf8A?"]
  expect marks_for("k07tf8a", "2007 TA158") == ["{reason} Did you mean K07TF8A?"]
}

test "an unreadable entry is never merged, however plain its meaning" {
  expect rows_for("2007TA418\n2007 TA418\n2007TA418").map(row => row.readable)
    == ["2007 TA418", "?", "?"]
}

test "a damaged list has each entry in exactly one row" (damage: List<(u16, u8)>) {
  var list = copy "433\n(433) # Eros\nK07Tf8A\n2007 TA418\n_QC0aEM\n~AZaz\nA898 PA\n2040 P-L".bytes
  for (position, byte) in damage { list[Int(position) % list.size] = byte }
  text = list.utf8_lossy()

  found = rows_for(text, "433 = A898 PA")
  expect found.flat_map(row => row.entries).filter_map(entry => entry.line_number).sorted()
    == entries.lines(text).map(line => line.number)
  expect format(found).lines().size == 1 + found.size + found.sum(row => row.marks.size)
}
