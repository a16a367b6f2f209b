// What the tests share, to get from the text of a target list and an alias list to their rows.
import time
import ./alias_list
import ./aliases { Aliases }
import ./entries { Entry }
import ./reconciliation { Row }

// This is the first day of a half-month.
pub const test_day = time.Date { year: 2027, month: 1, day: 16 }
pub const no_aliases = alias_list.parse("")

pub fn read_lists(list: Str, known: Str) -> (List<Entry>, Aliases) {
  aliases = alias_list.parse(known)
  (entries.from_list(list, aliases), aliases)
}

pub fn rows_for(list: Str, known: Str = "", today: time.Date = test_day) -> List<Row> {
  (given, aliases) = read_lists(list, known)
  reconciliation.rows(given, aliases, today)
}

pub fn marks_by_row(list: Str, known: Str = "", today: time.Date = test_day) -> List<List<Text>> {
  rows_for(list, known, today).map(row => row.marks)
}

pub fn marks_for(list: Str, known: Str = "") -> List<Text> {
  rows_for(list, known).flat_map(row => row.marks)
}
