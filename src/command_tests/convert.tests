import server/scenarios { CommandResult, run_command, write_file }
import ../main { sample_aliases, with_tool }

test "convert prints each designation in its other form" with scenarios {
  with_tool(() => {
    expect run_command("convert '2007 TA418' K07Tf8A K07TF8A 433 1995 XA a0017 12345")
      == CommandResult {
        stdout: "K07Tf8A\n2007 TA418\n2007 TA158\n00433\nJ95X00A\n(360017)\n(12345)\n",
      }
  })
}

test "convert brings a mixed list to one form" with scenarios {
  input = "\u{feff}2007 TA418\r\nA0345\r\n"
  with_tool(() => {
    expect run_command("convert --to packed", input) == CommandResult { stdout: "K07Tf8A\nA0345\n" }
    expect run_command("convert --to readable", input)
      == CommandResult { stdout: "2007 TA418\n(100345)\n" }
    expect run_command("convert") == CommandResult {}
  })
}

test "convert reads up to the edge of each packed range, and no further" with scenarios {
  input = "99999\n100000\n619999\n620000\n15396335\n15396336\nA800 AA\nA924 YZ\n1924 YZ\n1925 AA\n"
    + "2099 YZ619\n2062 AA620\n2061 YL591673\n2061 YM591673\nK07Tf8A\n"
  with_tool(() => {
    done = run_command("convert --to packed", input)
    expect done.stdout
      == "99999\nA0000\nz9999\n~0000\n~zzzz\n?\nI00A00A\nJ24Y00Z\n?\nJ25A00A\n"
        + "K99Yz9Z\n?\n_zYzzzz\n?\nK07Tf8A\n"
    expect done.exit_code == 1 and done.stderr.contains("15,396,335")
  })
}

test "convert writes just what a catalog form stands for" with scenarios {
  typed = [
    "(433) Eros",
    "99942 Apophis (2004 MN4)",
    "163899 (2003 SD220)",
    "(101955) 1999 RQ36",
    "(2024 YR4)",
    "(2040 P-L)",
    "2060 Chiron",
    "(85) Io",
    "4457 van Gogh (1989 RU)",
    "469219 Kamo`oalewa (2016 HO3)",
    "(2867) Šteins",
    "85 Io",
    "2019 Ok",
    "2007 TAl",
    "(2024) YR",
    "1956 PC (A898 PA)",
    "00433 Eros",
    "433  Eros",
    "101955 1999 RQ36",
    "(K24Y04R)",
    "99942 Apophis (2004 MI4)",
    "Eros",
  ]
  with_tool(() => {
    done = run_command("convert", input: typed.join("\n"))
    expect done.stdout
      == "00433\n99942\nG3899\nA1955\nK24Y04R\nPLS2040\n02060\n00085\n04457\nk9219\n02867\n"
        + "?\n".repeat(11)
    expect done.exit_code == 1 and done.stderr.contains("Did you mean 2007 TA1?")
    expect done.stderr.ends_with("line 22: can't read \"Eros\": no alias gives that name.\n")
    expect run_command("convert --to readable '99942 Apophis (2004 MN4)' '(2024 YR4)'")
      == CommandResult { stdout: "(99942)\n2024 YR4\n" }
  })
}

test "convert uses the aliases only to look up names and find faults" with scenarios {
  typed = "bennu Io 'Don Quixote' '2004 MN4' '(2004 MN4)' K04M04N '(433) EROS' '433 (1956 PC)'"
  with_tool(() => {
    write_file("known", sample_aliases)
    expect run_command("convert -a known {typed} 1566 Icarus 4179 Eros") == CommandResult {
      exit_code: 1,
      stdout: "A1955\n00085\n03552\nK04M04N\nK04M04N\n2004 MN4\n00433\n00433\n01566\n?\n",
      stderr: "asteroids: can't read \"4179 Eros\": the aliases give that name to (433).\n",
    }

    expect run_command("convert -a known", input: "Eros\n4179 Eros").stdout == "00433\n?\n"
  })
}

test "convert keeps the place of what it can't read, and shows it safely" with scenarios {
  with_tool(() => {
    expect run_command("convert", input: concat(["1\n\u{1b}[31m", [0xff], "\n2\n"]))
      == CommandResult {
        exit_code: 1,
        stdout: "00001\n?\n00002\n",
        stderr: "asteroids: line 2: can't read \"\u{fffd}[31m\u{fffd}\": "
          + "it has a character that isn't plain ASCII.\n",
      }
  })
}

test "the reason for a mistyped packed number agrees with its suggestion" with scenarios {
  with_tool(() => {
    expect run_command("convert A03O5") == CommandResult {
      exit_code: 1,
      stdout: "?\n",
      stderr: "asteroids: can't read \"A03O5\": it isn't shaped like 2007 TA418, K07Tf8A, (433), "
        + "00433 or 2040 P-L. Did you mean A0305?\n",
    }
  })
}

test "convert's guesses don't go by the aliases" with scenarios {
  with_tool(() => {
    write_file("known", "433\n2007 TA418\n")
    expect run_command("convert -a known k07tf8a") == CommandResult {
      exit_code: 1,
      stdout: "?\n",
      stderr: "asteroids: can't read \"k07tf8a\": the century is a capital I, J or K. "
        + "Did you mean K07TF8A or K07Tf8A?\n",
    }
  })
}

test "convert goes on past each slip without quotes" with scenarios {
  with_tool(() => {
    done = run_command("convert 2007 T0418 1998 S1 433 A898 PA 1")
    expect done.stdout == "?\n?\n00433\n?\n"
    expect done.exit_code == 1 and done.stderr.contains("TO418")
  })
}

test "there's still a way to ask for two asteroids" with scenarios {
  (typed, stdout) = each(
    ("'2019 OK' 433", "K19O00K\n00433\n"),
    ("2019 OK '(433)'", "K19O00K\n00433\n"),
    ("2019 OK 1998 SQ 99942", "K19O00K\nJ98S00Q\n(99942)\n"),
    ("2024 YR4 4", "K24Y04R\n00004\n"),
    ("02007 T0418", "(2007)\n(290418)\n"),
    ("2060 K07Tf8A", "02060\n2007 TA418\n"),
    ("2060 A898 PA", "02060\nI98P00A\n"),
    ("1862 a0017", "01862\n(360017)\n"),
    ("2040 P-L 4", "PLS2040\n00004\n"),
  )
  with_tool(() => {
    expect run_command("convert {typed}") == CommandResult { stdout }
  })
}
