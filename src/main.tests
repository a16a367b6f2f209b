// These tests run the real main on a simulated machine.
import server/scenarios { CommandResult, run_command, start_command, write_file }

pub fn with_tool(scene: fn()) { scenarios.run(main, autostart: false, scene) }

pub const sample_aliases = """
  (433) Eros = A898 PA = 1956 PC # bright
   99942 Apophis (2004 MN4)
  101955 Bennu (1999 RQ36)
  85 Io (A865 SA)
  3552 Don Quixote (1983 SA)
  (2024 YR4)
  2014 UR116 = 2008 XB

  """

test "convert prints each designation in its other form" with scenarios {
  with_tool(() => {
    expect run_command("convert '2007 TA418' K07Tf8A K07TF8A 433 1995 XA a0017 12345")
      == CommandResult {
        stdout: "K07Tf8A\n2007 TA418\n2007 TA158\n00433\nJ95X00A\n(360017)\n(12345)\n",
      }
  })
}

test "convert brings a mixed list to one form" with scenarios {
  input = "\u{feff}2007 TA418\r\nA0345\r\n"
  with_tool(() => {
    expect run_command("convert --to packed", input) == CommandResult { stdout: "K07Tf8A\nA0345\n" }
    expect run_command("convert --to readable", input)
      == CommandResult { stdout: "2007 TA418\n(100345)\n" }
    expect run_command("convert") == CommandResult {}
  })
}

test "convert reads up to the edge of each packed range, and no further" with scenarios {
  input = "99999\n100000\n619999\n620000\n15396335\n15396336\nA800 AA\nA924 YZ\n1924 YZ\n1925 AA\n"
    + "2099 YZ619\n2062 AA620\n2061 YL591673\n2061 YM591673\nK07Tf8A\n"
  with_tool(() => {
    done = run_command("convert --to packed", input)
    expect done.stdout
      == "99999\nA0000\nz9999\n~0000\n~zzzz\n?\nI00A00A\nJ24Y00Z\n?\nJ25A00A\n"
        + "K99Yz9Z\n?\n_zYzzzz\n?\nK07Tf8A\n"
    expect done.exit_code == 1 and done.stderr.contains("15,396,335")
  })
}

test "convert's guesses don't go by the aliases" with scenarios {
  with_tool(() => {
    write_file("known", "433\n2007 TA418\n")
    expect run_command("convert -a known k07tf8a") == CommandResult {
      exit_code: 1,
      stdout: "?\n",
      stderr: "asteroids: can't read \"k07tf8a\": the century is a capital I, J or K. "
        + "Did you mean K07TF8A or K07Tf8A?\n",
    }
  })
}

test "convert keeps the place of what it can't read, and shows it safely" with scenarios {
  with_tool(() => {
    expect run_command("convert", input: concat(["1\n\u{1b}[31m", [0xff], "\n2\n"]))
      == CommandResult {
        exit_code: 1,
        stdout: "00001\n?\n00002\n",
        stderr: "asteroids: line 2: can't read \"\u{fffd}[31m\u{fffd}\": "
          + "it has a character that isn't plain ASCII.\n",
      }
  })
}

test "a slip without quotes is one unreadable entry, as it is in a list" with scenarios {
  (typed, meant) = each(("2024 YR 4", "2024 YR4"), ("2007 T0418", "2007 TO418"), ("1998 S1", ""))
  (command, stdout) = each(("convert", "?\n"), ("explain", ""))
  with_tool(() => {
    stderr = run_command(command, input: typed).stderr.replace("line 1: ", "")
    expect run_command("{command} {typed}") == CommandResult { exit_code: 1, stdout, stderr }
    expect meant == "" or stderr.ends_with("Did you mean {meant}?\n")
  })
}

test "convert goes on past each slip without quotes" with scenarios {
  with_tool(() => {
    done = run_command("convert 2007 T0418 1998 S1 433 A898 PA 1")
    expect done.stdout == "?\n?\n00433\n?\n"
    expect done.exit_code == 1 and done.stderr.contains("TO418")
  })
}

test "there's still a way to ask for two asteroids" with scenarios {
  (typed, stdout) = each(
    ("'2019 OK' 433", "K19O00K\n00433\n"),
    ("2019 OK '(433)'", "K19O00K\n00433\n"),
    ("2019 OK 1998 SQ 99942", "K19O00K\nJ98S00Q\n(99942)\n"),
    ("2024 YR4 4", "K24Y04R\n00004\n"),
    ("02007 T0418", "(2007)\n(290418)\n"),
    ("2060 K07Tf8A", "02060\n2007 TA418\n"),
    ("2060 A898 PA", "02060\nI98P00A\n"),
    ("1862 a0017", "01862\n(360017)\n"),
    ("2040 P-L 4", "PLS2040\n00004\n"),
  )
  with_tool(() => {
    expect run_command("convert {typed}") == CommandResult { stdout }
  })
}

test "the reason for a mistyped packed number agrees with its suggestion" with scenarios {
  with_tool(() => {
    expect run_command("convert A03O5") == CommandResult {
      exit_code: 1,
      stdout: "?\n",
      stderr: "asteroids: can't read \"A03O5\": it isn't shaped like 2007 TA418, K07Tf8A, (433), "
        + "00433 or 2040 P-L. Did you mean A0305?\n",
    }
  })
}

test "explain takes each kind of designation, in either form" with scenarios {
  with_tool(() => {
    expect run_command("explain 'A898 PA' _QC0000 '~000z' T2S1010") == CommandResult {
      stdout: """
        A898 PA is a provisional designation, packed as I98P00A
          I98  year 1898 (I is 18)
          P    half-month: August 1-15
          00   0 trips through the alphabet
          A    order letter 1 of 25 (I is skipped)
          It's number 1 in its half-month: 0 x 25 + 1.

        2026 CA620 is a provisional designation, packed as _QC0000
          _     the extended form, which starts at number 15,501 in a half-month
          Q     year 2026 (Q is 26)
          C     half-month: February 1-15
          0000  add 0, in base 62 (0-9, A-Z, a-z)
                which makes 620 trips through the alphabet, and order letter 1 of 25 (I is skipped)
          It's number 15,501 in its half-month: 620 x 25 + 1.

        (620061) is a permanent number, packed as ~000z
          ~     start at 620,000
          000z  add 61, in base 62 (0-9, A-Z, a-z)

        1010 T-2 is a survey designation, packed as T2S1010
          T2S   the second Trojan survey, of 1973
          1010  its object 1010

        """,
    }
  })
}

test "explain separates its answers, and goes on past what it can't read" with scenarios {
  with_tool(() => {
    (first, second) = (run_command("explain 433"), run_command("explain", input: "K07Tf8A"))
    expect first.exit_code == 0 and first.stdout.starts_with("(433) is")
    expect second.exit_code == 0 and second.stdout.starts_with("2007 TA418 is")

    both = run_command("explain 433 oops K07Tf8A")
    expect both.stdout == "{first.stdout}\n{second.stdout}"
    expect both.exit_code == 1 and both.stderr.starts_with("asteroids: can't read \"oops\"")
  })
}

test "sort puts a mixed list in true sequence, and leaves each line as typed" with scenarios {
  sorted = [
    "9", "00433\t# Eros", "(1000)", "Z9999", "a0017", "~0000", "A904 OA", "1995 YZ9", "2007 SZ999",
    "2007 TH", "2007 TJ", "2007 TZ", "2007 TA1", "K07T01B", "2007 TA2", "2007 TA10", "K07TF8A",
    "2007 TZ417", "K07Tf8A", "2007 TZ619", "_7T0000", "2007 UA", "9000 P-L", "T1S3138",
  ]
  with_tool(() => {
    expect run_command("sort", input: sorted.reversed().join("\n"))
      == CommandResult { stdout: sorted.join("\n") + "\n" }
  })
}

test "sort orders surveys as P-L, T-1, T-2 and T-3, and each by number" with scenarios {
  sorted = [
    "~zzzz", "A800 AA", "2099 YZ619", "1000 P-L", "PLS9999", "T1S1000", "9999 T-1", "1000 T-2",
    "T2S9999", "T3S1000", "9999 T-3",
  ]
  with_tool(() => {
    expect run_command("sort", input: sorted.reversed().join("\n"))
      == CommandResult { stdout: sorted.join("\n") + "\n" }
  })
}

test "sort keeps duplicates, and puts unreadable lines last" with scenarios {
  with_tool(() => {
    sorted = run_command("sort -", input: "zzz\nK07Tf8A\naaa\n2007 TA418\n1\n")
    expect sorted.stdout == "1\nK07Tf8A\n2007 TA418\nzzz\naaa\n"
    expect sorted.exit_code == 1 and sorted.stderr.lines().size == 2
  })
}

test "sort ignores two byte order marks, and keeps an unreadable line's comment" with scenarios {
  input = "\u{feff}\u{feff}1000 T-1\n1998 SI # faint\n9999 P-L\n_7T0000\n2007 TZ619\nK07T01A\n"
    + "2007 TJ\n2007 TA1\n2007 TH\n0433\n~0000\n"
  with_tool(() => {
    sorted = run_command("sort", input)
    expect sorted.stdout
      == "~0000\n2007 TH\n2007 TJ\nK07T01A\n2007 TA1\n2007 TZ619\n_7T0000\n9999 P-L\n1000 T-1\n"
        + "1998 SI # faint\n0433\n"
    expect sorted.exit_code == 1
  })
}

test "reconcile merges equal and linked targets" with scenarios {
  with_tool(() => {
    write_file("tonight", "K07Tf8A\n1956 PC\n2007 TZ3\n2007 TA418\nA898 PA\n\nK07Tf8A\n")
    write_file("known", "433 = A898 PA = 1956 PC\n1 = A801 AA\n")
    expect run_command("reconcile tonight --aliases known") == CommandResult {
      stdout: """
        TARGET      PACKED   LISTED AS
        (433)       00433    1956 PC (line 2), A898 PA (line 5)
        2007 TZ3    K07T03Z  2007 TZ3 (line 3)
        2007 TA418  K07Tf8A  K07Tf8A (lines 1, 7), 2007 TA418 (line 4)

        """,
      stderr: "asteroids: 3 targets, 3 duplicates merged, 0 doubtful, 0 unreadable\n",
    }

    expect run_command("reconcile tonight").stderr
      == "asteroids: 4 targets, 2 duplicates merged, 0 doubtful, 0 unreadable\n"
  })
}

test "either list may begin with two byte order marks, but not with three" with scenarios {
  count = each(1, 2, 3)
  list = "\u{feff}".repeat(count) + "433\n"
  with_tool(() => {
    write_file("known", list)
    expect run_command("convert", input: list).stdout == if count < 3 { "00433\n" } else { "?\n" }
    expect run_command("convert -a known 433").exit_code == if count < 3 { 0 } else { 2 }
  })
}

test "a comment doesn't hide the targets after a Unicode line end" with scenarios {
  with_tool(() => {
    expect run_command("reconcile", input: "433 # Eros\u{2028}99942 # Apophis\u{2029}2024 YR4\n")
      == CommandResult {
        stdout: """
          TARGET    PACKED   LISTED AS
          (433)     00433    433 (line 1)
          (99942)   99942    99942 (line 2)
          2024 YR4  K24Y04R  2024 YR4 (line 3)

          """,
        stderr: "asteroids: 3 targets, 0 duplicates merged, 0 doubtful, 0 unreadable\n",
      }
  })
}

test "a comment doesn't hide a link in the alias list" with scenarios {
  with_tool(() => {
    write_file("tonight", "2004 MN4 # first\r\n\u{c}99942 # again\u{b}A898 PA\n")
    write_file("known", "433 = A898 PA # Eros\u{85}99942 = 2004 MN4\n")
    expect run_command("reconcile tonight --aliases known") == CommandResult {
      stdout: """
        TARGET   PACKED  LISTED AS
        (433)    00433   A898 PA (line 4)
        (99942)  99942   2004 MN4 (line 1), 99942 (line 3)

        """,
      stderr: "asteroids: 2 targets, 1 duplicate merged, 0 doubtful, 0 unreadable\n",
    }
  })
}

test "sort ends a line at a form feed or a NEL, but not inside Å" with scenarios {
  input = "2007 TA10 # 5500 Å filter\u{85}2007 TZ1\u{2028}433\u{c}# Eros\n"
  with_tool(() => {
    expect run_command("sort", input)
      == CommandResult { stdout: "433\n2007 TZ1\n2007 TA10 # 5500 Å filter\n" }
  })
}

test "bytes that aren't UTF-8 neither end a line nor hide the end of one" with scenarios {
  stray: List<u8> =
    each([0x85], [0xc2], [0xe2, 0x80], [0x80, 0xa8], [0xc0, 0x8a], [0xe0, 0x82, 0x85])
  with_tool(() => {
    expect run_command("convert", input: concat(["1 #", stray, "2\n3 #", stray, "\u{85}4"]))
      == CommandResult { stdout: "00001\n00003\n00004\n" }
  })
}

test "reconcile prints no targets if the alias list is missing or damaged" with scenarios {
  with_tool(() => {
    expect run_command("reconcile -a known", input: "433")
      == CommandResult { exit_code: 2, stderr: "asteroids: \"known\": no such file or folder\n" }

    write_file("known", "1 = A801 AA\n433 = Eros\n2 =\n")
    refused = run_command("reconcile -a known", input: "433")
    expect refused.exit_code == 2 and refused.stdout == "" and refused.stderr.lines().size == 2
    expect refused.stderr.starts_with("asteroids: alias list, line 2: can't read \"Eros\"")
  })
}

test "convert writes just what a catalog form stands for" with scenarios {
  typed = [
    "(433) Eros",
    "99942 Apophis (2004 MN4)",
    "163899 (2003 SD220)",
    "(101955) 1999 RQ36",
    "(2024 YR4)",
    "(2040 P-L)",
    "2060 Chiron",
    "(85) Io",
    "4457 van Gogh (1989 RU)",
    "469219 Kamo`oalewa (2016 HO3)",
    "(2867) Šteins",
    "85 Io",
    "2019 Ok",
    "2007 TAl",
    "(2024) YR",
    "1956 PC (A898 PA)",
    "00433 Eros",
    "433  Eros",
    "101955 1999 RQ36",
    "(K24Y04R)",
    "99942 Apophis (2004 MI4)",
    "Eros",
  ]
  with_tool(() => {
    done = run_command("convert", input: typed.join("\n"))
    expect done.stdout
      == "00433\n99942\nG3899\nA1955\nK24Y04R\nPLS2040\n02060\n00085\n04457\nk9219\n02867\n"
        + "?\n".repeat(11)
    expect done.exit_code == 1 and done.stderr.contains("Did you mean 2007 TA1?")
    expect done.stderr.ends_with("line 22: can't read \"Eros\": no alias gives that name.\n")
    expect run_command("convert --to readable '99942 Apophis (2004 MN4)' '(2024 YR4)'")
      == CommandResult { stdout: "(99942)\n2024 YR4\n" }
  })
}

test "convert uses the aliases only to look up names and find faults" with scenarios {
  typed = "bennu Io 'Don Quixote' '2004 MN4' '(2004 MN4)' K04M04N '(433) EROS' '433 (1956 PC)'"
  with_tool(() => {
    write_file("known", sample_aliases)
    expect run_command("convert -a known {typed} 1566 Icarus 4179 Eros") == CommandResult {
      exit_code: 1,
      stdout: "A1955\n00085\n03552\nK04M04N\nK04M04N\n2004 MN4\n00433\n00433\n01566\n?\n",
      stderr: "asteroids: can't read \"4179 Eros\": the aliases give that name to (433).\n",
    }

    expect run_command("convert -a known", input: "Eros\n4179 Eros").stdout == "00433\n?\n"
  })
}

test "explain writes just what a name or a catalog form stands for" with scenarios {
  with_tool(() => {
    write_file("known", sample_aliases)
    expect run_command("explain -a known Eros '(101955) 1999 RQ36'") == CommandResult {
      stdout: """
        (433) is a permanent number, packed as 00433
          00433  the number, in five digits

        (101955) is a permanent number, packed as A1955
          A     10 ten-thousands (A-Z are 10-35, a-z are 36-61)
          1955  the last four digits

        """,
    }
  })
}

test "sort goes by what a name or a catalog form stands for, and shows it as typed" with scenarios {
  input = "(2007 TA10)\nBennu # 60 s\n2004 MN4\n99942 Apophis\neros\n2007 TZ1\n"
    + "(433) Eros # V\n00433\n"
  stdout = "eros\n(433) Eros # V\n00433\n99942 Apophis\nBennu # 60 s\n2004 MN4\n2007 TZ1\n"
    + "(2007 TA10)\n"
  with_tool(() => {
    write_file("known", sample_aliases)
    expect run_command("sort --aliases known", input) == CommandResult { stdout }
  })
}

test "reconcile merges names and catalog forms, and gives each fault its reason" with scenarios {
  night = "Eros\n1956 PC\n99942 Apophis (2004 MN4)\nK04M04N\n(1566) Icarus\nToutatis\nIcarus\n"
    + "(85) Eros\n(433) Erso\n99924 (2004 MN4)\n"
  with_tool(() => {
    write_file("night", night)
    write_file("known", sample_aliases + "(1566) Icarus\n(1656) Icarus\n")
    expect run_command("reconcile night -a known") == CommandResult {
      exit_code: 1,
      stdout: """
        TARGET   PACKED  LISTED AS
        (433)    00433   Eros (line 1), 1956 PC (line 2)
        (1566)   01566   (1566) Icarus (line 5)
        (99942)  99942   99942 Apophis (2004 MN4) (line 3), K04M04N (line 4)
        ?        ?       Toutatis (line 6)
          ! Unreadable: no alias gives that name.
        ?        ?       Icarus (line 7)
          ! Unreadable: the aliases give that name to more than one number.
        ?        ?       (85) Eros (line 8)
          ! Unreadable: the aliases give that name to (433).
        ?        ?       (433) Erso (line 9)
          ! Unreadable: the aliases call (433) Eros.
        ?        ?       99924 (2004 MN4) (line 10)
          ! Unreadable: the aliases link 2004 MN4 to (99942).

        """,
      stderr: "asteroids: 3 targets, 2 duplicates merged, 0 doubtful, 5 unreadable\n",
    }
  })
}

test "reconcile --to prints each asteroid with the comments of its entries" with scenarios {
  night = "# Tonight\n2007 TA10\nApophis # priority 1\n2040 P-L\n1956 PC\n2007 TZ1 # R filter\n"
    + "K04M04N # 60 s\n(101955) 1999 RQ36\nK07Tf8A # faint\n2014 UR116 # 300 s\n00433\n"
  stderr = "asteroids: 8 targets, 2 duplicates merged, 0 doubtful, 0 unreadable\n"
  with_tool(() => {
    write_file("night", night)
    write_file("known", sample_aliases)
    expect run_command("reconcile night -a known --to packed") == CommandResult {
      stdout: "00433\n99942 # priority 1; 60 s\nA1955\nK07T01Z # R filter\nK07T10A\n"
        + "K07Tf8A # faint\nK08X00B # 300 s\nPLS2040\n",
      stderr,
    }

    expect run_command("reconcile --to readable night --aliases known") == CommandResult {
      stdout: "(433)\n(99942) # priority 1; 60 s\n(101955)\n2007 TZ1 # R filter\n2007 TA10\n"
        + "2007 TA418 # faint\n2008 XB # 300 s\n2040 P-L\n",
      stderr,
    }
  })
}

test "the list trims comments, and leaves out empty, repeated and lone ones" with scenarios {
  input = "433 #\n2024 YR4#60 s\r\n(433) Eros #   V  \n# R\n00433 # 60 s\n433 # V\n(433) # v\n"
    + "K24Y04R # field #2; 5500 Å\n620000 #  \n433 # 60 s"
  with_tool(() => {
    done = run_command("reconcile --to packed", input)
    expect done.stdout == "00433 # V; 60 s; v\n~0000\nK24Y04R # 60 s; field #2; 5500 Å\n"
    expect done.exit_code == 0
  })
}

test "the list shows a comment's characters as sort does" with scenarios {
  input = "a0017 # 60 s\tR\u{1b}[0m\n2004 MN4 # early\n99942 # late\n"
  with_tool(() => {
    done = run_command("reconcile --to readable", input)
    expect done.stdout == "(99942) # late\n(360017) # 60 s\tR\u{fffd}[0m\n2004 MN4 # early\n"
    expect done.exit_code == 0
  })
}

test "marks and unreadable entries stay out of the list, and go to standard error" with scenarios {
  (form, stdout) =
    each(("packed", "00433\nK07TF8A\nK07Tf8A\n"), ("readable", "(433)\n2007 TA158\n2007 TA418\n"))
  with_tool(() => {
    expect run_command("reconcile --to {form}", input: "1998 SI\n433\nK07TF8A\n2007 TA418\n")
      == CommandResult {
        exit_code: 1,
        stdout,
        stderr: """
          asteroids: check these rows:
          TARGET      PACKED   LISTED AS
          2007 TA158  K07TF8A  K07TF8A (line 3)
            ! K07TF8A differs from K07Tf8A, on this list, only by the case of a letter.
          ?           ?        1998 SI (line 1)
            ! Unreadable: the half-month and order letters skip I. Did you mean 1998 SJ?
          asteroids: 3 targets, 0 duplicates merged, 1 doubtful, 1 unreadable

          """,
      }
  })
}

test "a slip in the aliases doesn't replace a number that's listed" with scenarios {
  with_tool(() => {
    write_file("known", "99942 Apophis (2004 MN4)\n99924 = 2004 MN4\n")
    done =
      run_command("reconcile -a known --to packed", input: "99942 # 60 s\n99930\nK04M04N # V\n")
    expect done.stdout == "99930\n99942 # 60 s; V\n"
    expect done.exit_code == 1 and done.stderr.contains("permanent number: also (99924).")
  })
}

test "a good target stays in the list beside its mistyped twin" with scenarios {
  input = "2042 YR4 # R\n1998 SI # faint\n2024 YR4 # 60 s\n"
  with_tool(() => {
    done = run_command("reconcile --to packed", input)
    expect done.stdout == "K24Y04R # 60 s\nK42Y04R # R\n"
    expect done.exit_code == 1 and done.stderr.contains("Unreadable")
  })
}

test "a list with no targets prints nothing but its summary" with scenarios {
  with_tool(() => {
    expect run_command("reconcile --to packed", input: "# Clouded out\n\n") == CommandResult {
      stderr: "asteroids: 0 targets, 0 duplicates merged, 0 doubtful, 0 unreadable\n",
    }
  })
}

test "--to takes just the two forms, and isn't for sort or explain" with scenarios {
  command =
    each("reconcile --to table", "reconcile --to", "sort --to packed", "explain --to packed")
  with_tool(() => {
    refused = run_command(command, input: "433\n")
    expect refused.exit_code == 2 and refused.stdout == ""
  })
}

test "every command refuses a missing alias list, or one with a name by itself" with scenarios {
  command = each("convert 433", "convert", "explain", "sort", "reconcile")
  with_tool(() => {
    expect run_command("{command} -a known", input: "433")
      == CommandResult { exit_code: 2, stderr: "asteroids: \"known\": no such file or folder\n" }

    write_file("known", "(433) Eros\n99942 = Apophis\n")
    expect run_command("{command} -a known", input: "433") == CommandResult {
      exit_code: 2,
      stderr: "asteroids: alias list, line 2: can't read \"Apophis\": it isn't shaped like "
        + "2007 TA418, K07Tf8A, (433), 00433 or 2040 P-L.\n",
    }
  })
}

test "a missing list is reported" with scenarios {
  with_tool(() => {
    expect run_command("sort x")
      == CommandResult { exit_code: 2, stderr: "asteroids: \"x\": no such file or folder\n" }
  })
}

test "help, and a wrong command line" with scenarios {
  with_tool(() => {
    expect run_command("--help").stdout.contains("usage")
    expect run_command("reconcile -a one -a two").stderr.contains("given twice")
    expect run_command("").exit_code == 2
    expect run_command("convert --to roman 433").exit_code == 2
  })
}

test "a reader that goes away ends the tool with 141" with scenarios {
  with_tool(() => {
    process = start_command("convert 433")
    process.close_output()
    expect process.wait_for_exit(1m) == 141
  })
}
