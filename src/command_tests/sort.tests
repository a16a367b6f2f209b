import server/scenarios { CommandResult, run_command, write_file }
import ../main { sample_aliases, with_tool }

test "sort puts a mixed list in true sequence, and leaves each line as typed" with scenarios {
  sorted = [
    "9", "00433\t# Eros", "(1000)", "Z9999", "a0017", "~0000", "A904 OA", "1995 YZ9", "2007 SZ999",
    "2007 TH", "2007 TJ", "2007 TZ", "2007 TA1", "K07T01B", "2007 TA2", "2007 TA10", "K07TF8A",
    "2007 TZ417", "K07Tf8A", "2007 TZ619", "_7T0000", "2007 UA", "9000 P-L", "T1S3138",
  ]
  with_tool(() => {
    expect run_command("sort", input: sorted.reversed().join("\n"))
      == CommandResult { stdout: sorted.join("\n") + "\n" }
  })
}

test "sort orders surveys as P-L, T-1, T-2 and T-3, and each by number" with scenarios {
  sorted = [
    "~zzzz", "A800 AA", "2099 YZ619", "1000 P-L", "PLS9999", "T1S1000", "9999 T-1", "1000 T-2",
    "T2S9999", "T3S1000", "9999 T-3",
  ]
  with_tool(() => {
    expect run_command("sort", input: sorted.reversed().join("\n"))
      == CommandResult { stdout: sorted.join("\n") + "\n" }
  })
}

test "sort goes by what a name or a catalog form stands for, and shows it as typed" with scenarios {
  input = "(2007 TA10)\nBennu # 60 s\n2004 MN4\n99942 Apophis\neros\n2007 TZ1\n"
    + "(433) Eros # V\n00433\n"
  stdout = "eros\n(433) Eros # V\n00433\n99942 Apophis\nBennu # 60 s\n2004 MN4\n2007 TZ1\n"
    + "(2007 TA10)\n"
  with_tool(() => {
    write_file("known", sample_aliases)
    expect run_command("sort --aliases known", input) == CommandResult { stdout }
  })
}

test "sort keeps duplicates, and puts unreadable lines last" with scenarios {
  with_tool(() => {
    sorted = run_command("sort -", input: "zzz\nK07Tf8A\naaa\n2007 TA418\n1\n")
    expect sorted.stdout == "1\nK07Tf8A\n2007 TA418\nzzz\naaa\n"
    expect sorted.exit_code == 1 and sorted.stderr.lines().size == 2
  })
}

test "sort ignores two byte order marks, and keeps an unreadable line's comment" with scenarios {
  input = "\u{feff}\u{feff}1000 T-1\n1998 SI # faint\n9999 P-L\n_7T0000\n2007 TZ619\nK07T01A\n"
    + "2007 TJ\n2007 TA1\n2007 TH\n0433\n~0000\n"
  with_tool(() => {
    sorted = run_command("sort", input)
    expect sorted.stdout
      == "~0000\n2007 TH\n2007 TJ\nK07T01A\n2007 TA1\n2007 TZ619\n_7T0000\n9999 P-L\n1000 T-1\n"
        + "1998 SI # faint\n0433\n"
    expect sorted.exit_code == 1
  })
}

test "sort ends a line at a form feed or a NEL, but not inside Å" with scenarios {
  input = "2007 TA10 # 5500 Å filter\u{85}2007 TZ1\u{2028}433\u{c}# Eros\n"
  with_tool(() => {
    expect run_command("sort", input)
      == CommandResult { stdout: "433\n2007 TZ1\n2007 TA10 # 5500 Å filter\n" }
  })
}
