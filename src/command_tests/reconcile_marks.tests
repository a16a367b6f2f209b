// Each kind of mark, as reconcile prints it.
import time
import server/scenarios { CommandResult, run_command, write_file }
import ../main { sample_aliases, with_tool }

test "reconcile marks likely typing errors, and exits with 1" with scenarios {
  with_tool(() => {
    expect run_command("reconcile", input: "1998 SI\n2098 SQ\nK07TF8A\n2007 TA418\n")
      == CommandResult {
        exit_code: 1,
        stdout: """
          TARGET      PACKED   LISTED AS
          2007 TA158  K07TF8A  K07TF8A (line 3)
            ! K07TF8A differs from K07Tf8A, on this list, only by the case of a letter.
          2007 TA418  K07Tf8A  2007 TA418 (line 4)
          2098 SQ     K98S00Q  2098 SQ (line 2)
            ! 2098 SQ is from a half-month that doesn't begin until 2098-09-16.
          ?           ?        1998 SI (line 1)
            ! Unreadable: the half-month and order letters skip I. Did you mean 1998 SJ?

          """,
        stderr: "asteroids: 3 targets, 0 duplicates merged, 2 doubtful, 1 unreadable\n",
      }
  })
}

test "a row's marks come in order, from its numbers to its names" with scenarios {
  input = "(8) Iris (1956 PC)\nA0007\n2092 YR4\n360007\n1956 PC\n"
  with_tool(() => {
    write_file("known", "100007 = 8 = 2092 YR4\n360007\n(433) Eros\n")
    expect run_command("reconcile -a known", input) == CommandResult {
      exit_code: 1,
      stdout: """
        TARGET    PACKED   LISTED AS
        (8)       00008    (8) Iris (1956 PC) (line 1), A0007 (line 2), 2092 YR4 (line 3)
          ! The aliases give this target more than one permanent number: also (100007).
          ! A0007 differs from a0007, on this list, only by the case of a letter.
          ! 2092 YR4 is from a half-month that doesn't begin until 2092-12-16.
          ! 1956 PC is in another row, and no alias links it to (8).
          ! No alias gives the name Iris to (8).
        (360007)  a0007    360007 (line 4)
        1956 PC   J56P00C  1956 PC (line 5)

        """,
      stderr: "asteroids: 3 targets, 2 duplicates merged, 1 doubtful, 0 unreadable\n",
    }
  })
}

test "a row has its lowest listed number, and its mark has the others in sequence" with scenarios {
  with_tool(() => {
    write_file("known", "(433) Eros = 434 = 432\n5010 = 5001 = 2014 UR116\n710 = 701 = 720\n")
    expect run_command("reconcile -a known", input: "434\nEros\n2014 UR116\n00720\n705\n")
      == CommandResult {
        exit_code: 1,
        stdout: """
          TARGET  PACKED  LISTED AS
          (433)   00433   434 (line 1), Eros (line 2)
            ! The aliases give this target more than one permanent number: also (432), (434).
          (705)   00705   705 (line 5)
          (720)   00720   00720 (line 4)
            ! The aliases give this target more than one permanent number: also (701), (710).
          (5001)  05001   2014 UR116 (line 3)
            ! The aliases give this target more than one permanent number: also (5010).

          """,
        stderr: "asteroids: 4 targets, 1 duplicate merged, 3 doubtful, 0 unreadable\n",
      }
  })
}

test "a half-month begins at midnight UTC, by the machine's clock" with scenarios {
  midnight = time.Date { year: 2040, month: 3, day: 16 }.start_of_day()
  with_tool(() => {
    scenarios.move_clock(midnight - Clock.now() - 1m)
    expect run_command("reconcile", input: "2040 FA").exit_code == 1

    scenarios.move_clock(2m)
    expect run_command("reconcile", input: "2040 FA").exit_code == 0
  })
}

test "a TARGET whose half-month hasn't begun is marked, once" with scenarios {
  with_tool(() => {
    write_file(
      "known",
      "6344 P-L = 2070 RR9\n2040 P-L = 2092 YR4\n433 = 2091 AA\n2081 AB = 2080 DC\n",
    )
    expect run_command("reconcile -a known", input: "6344 P-L\nPLS2040\nK92Y04R\n433\n2081 AB\n")
      == CommandResult {
        exit_code: 1,
        stdout: """
          TARGET    PACKED   LISTED AS
          (433)     00433    433 (line 4)
          2070 RR9  K70R09R  6344 P-L (line 1)
            ! 2070 RR9 is from a half-month that doesn't begin until 2070-09-01.
          2080 DC   K80D00C  2081 AB (line 5)
            ! 2081 AB is from a half-month that doesn't begin until 2081-01-01.
            ! 2080 DC is from a half-month that doesn't begin until 2080-02-16.
          2092 YR4  K92Y04R  PLS2040 (line 2), K92Y04R (line 3)
            ! K92Y04R is from a half-month that doesn't begin until 2092-12-16.

          """,
        stderr: "asteroids: 4 targets, 1 duplicate merged, 3 doubtful, 0 unreadable\n",
      }
  })
}

test "reconcile marks near misses of the aliases, and guesses by them" with scenarios {
  with_tool(() => {
    write_file("known", "433\n2007 TA418\n")
    expect run_command("reconcile -a known", input: "O0433\n2007 AT418\n12\n21\nk07tf8a\n")
      == CommandResult {
        exit_code: 1,
        stdout: """
          TARGET      PACKED   LISTED AS
          (12)        00012    12 (line 3)
          (21)        00021    21 (line 4)
          (240433)    O0433    O0433 (line 1)
            ! O0433 differs from 00433, in the aliases, only by a look-alike character.
          2007 AT418  K07Af8T  2007 AT418 (line 2)
            ! 2007 AT418 differs from 2007 TA418, in the aliases, only by two swapped characters.
          ?           ?        k07tf8a (line 5)
            ! Unreadable: the century is a capital I, J or K. Did you mean K07Tf8A?

          """,
        stderr: "asteroids: 4 targets, 0 duplicates merged, 2 doubtful, 1 unreadable\n",
      }
  })
}

const close_aliases = "101955 Bennu\n361955\n2007 TA418\n2007 TA158\n2004 MN4\n2004 NM4\n100017\n"
  + "360017\n2008 TA418 = 2008 TA158\n"

test "a full catalog doesn't hide a slip of case" with scenarios {
  input = "A1955\na1955\nK07Tf8A\n2007 TA158\n2004 MN4\n2004 NM4\na0017\nK08Tf8A\nK08TF8A\n"
  with_tool(() => {
    write_file("known", close_aliases)
    expect run_command("reconcile -a known", input) == CommandResult {
      exit_code: 1,
      stdout: """
        TARGET      PACKED   LISTED AS
        (101955)    A1955    A1955 (line 1)
          ! A1955 differs from a1955, on this list, only by the case of a letter.
        (360017)    a0017    a0017 (line 7)
        (361955)    a1955    a1955 (line 2)
          ! a1955 differs from A1955, on this list, only by the case of a letter.
        2004 MN4    K04M04N  2004 MN4 (line 5)
        2004 NM4    K04N04M  2004 NM4 (line 6)
        2007 TA158  K07TF8A  2007 TA158 (line 4)
        2007 TA418  K07Tf8A  K07Tf8A (line 3)
          ! K07Tf8A differs from K07TF8A, on this list, only by the case of a letter.
        2008 TA158  K08TF8A  K08Tf8A (line 8), K08TF8A (line 9)

        """,
      stderr: "asteroids: 8 targets, 1 duplicate merged, 3 doubtful, 0 unreadable\n",
    }
  })
}

test "readable forms vouch for a pair, and the aliases for each of their names" with scenarios {
  input = "361955 # R\n101955 Bennu # V\n2867 Steins\n(2867) Šteins # 60 s\n"
  with_tool(() => {
    write_file("known", close_aliases + "(2867) Šteins = (2867) Steins\n")
    expect run_command("reconcile -a known --to packed", input) == CommandResult {
      stdout: "02867 # 60 s\nA1955 # V\na1955 # R\n",
      stderr: "asteroids: 3 targets, 1 duplicate merged, 0 doubtful, 0 unreadable\n",
    }
  })
}

test "a catalog form on the target list links nothing, and teaches no name" with scenarios {
  input = "99942 Apophis (2004 MN4)\nK04M04N\n(99942) 2004 MN4\nApophis\n(101955) 1999 RQ36\n"
    + "(2092 YR4)\n"
  with_tool(() => {
    expect run_command("reconcile", input) == CommandResult {
      exit_code: 1,
      stdout: """
        TARGET    PACKED   LISTED AS
        (99942)   99942    99942 Apophis (2004 MN4) (line 1), (99942) 2004 MN4 (line 3)
          ! 2004 MN4 is in another row, and no alias links it to (99942).
        (101955)  A1955    (101955) 1999 RQ36 (line 5)
        2004 MN4  K04M04N  K04M04N (line 2)
        2092 YR4  K92Y04R  (2092 YR4) (line 6)
          ! 2092 YR4 is from a half-month that doesn't begin until 2092-12-16.
        ?         ?        Apophis (line 4)
          ! Unreadable: no alias gives that name.

        """,
      stderr: "asteroids: 4 targets, 1 duplicate merged, 2 doubtful, 1 unreadable\n",
    }
  })
}

test "two numbers with one designation are both marked, and don't merge" with scenarios {
  input = "99942 (2004 MN4) # 60 s\n99924 (2004 MN4)\n(99942) 2004 MN4\n(433) 1956 PC\n"
    + "433 Eros (1956 PC)\n"
  with_tool(() => {
    expect run_command("reconcile", input) == CommandResult {
      exit_code: 1,
      stdout: """
        TARGET   PACKED  LISTED AS
        (433)    00433   (433) 1956 PC (line 4), 433 Eros (1956 PC) (line 5)
        (99924)  99924   99924 (2004 MN4) (line 2)
          ! 2004 MN4 is in another row, and no alias links it to (99924).
        (99942)  99942   99942 (2004 MN4) (line 1), (99942) 2004 MN4 (line 3)
          ! 2004 MN4 is in another row, and no alias links it to (99942).

        """,
      stderr: "asteroids: 3 targets, 2 duplicates merged, 2 doubtful, 0 unreadable\n",
    }
  })
}

test "a linked designation in another row's form counts, unless it's unreadable" with scenarios {
  input = "(5001) 2014 UR116\n(5010) 2008 XB\n(163899) 2003 SD220\n(85) Eros (2003 SD220)\n"
  with_tool(() => {
    write_file("known", sample_aliases)
    expect run_command("reconcile -a known", input) == CommandResult {
      exit_code: 1,
      stdout: """
        TARGET    PACKED  LISTED AS
        (5001)    05001   (5001) 2014 UR116 (line 1)
          ! 2014 UR116 is in another row, and no alias links it to (5001).
        (5010)    05010   (5010) 2008 XB (line 2)
          ! 2008 XB is in another row, and no alias links it to (5010).
        (163899)  G3899   (163899) 2003 SD220 (line 3)
        ?         ?       (85) Eros (2003 SD220) (line 4)
          ! Unreadable: the aliases give that name to (433).

        """,
      stderr: "asteroids: 3 targets, 0 duplicates merged, 2 doubtful, 1 unreadable\n",
    }
  })
}

test "a stray word doesn't hide a wrong number, and a heading is marked" with scenarios {
  input = "99924 Apophis tonight\n(99942) APOPHIS\n2876 Steins\n8 January\n(8) JANUARY\n"
    + "99924 Apophis\n1656 Icarus (1949 MA)\n1949 MA\n4179\n"
  with_tool(() => {
    write_file("known", "99942 Apophis (2004 MN4)\n(2867) Šteins\n1566 = 1656\n")
    expect run_command("reconcile -a known", input) == CommandResult {
      exit_code: 1,
      stdout: """
        TARGET   PACKED   LISTED AS
        (8)      00008    8 January (line 4), (8) JANUARY (line 5)
          ! No alias gives the name January to (8).
        (1656)   01656    1656 Icarus (1949 MA) (line 7)
          ! The aliases give this target more than one permanent number: also (1566).
          ! 1949 MA is in another row, and no alias links it to (1656).
          ! No alias gives the name Icarus to (1656).
        (2876)   02876    2876 Steins (line 3)
          ! No alias gives the name Steins to (2876).
        (4179)   04179    4179 (line 9)
        (99924)  99924    99924 Apophis tonight (line 1)
          ! No alias gives the name Apophis tonight to (99924).
        (99942)  99942    (99942) APOPHIS (line 2)
        1949 MA  J49M00A  1949 MA (line 8)
        ?        ?        99924 Apophis (line 6)
          ! Unreadable: the aliases give that name to (99942).

        """,
      stderr: "asteroids: 7 targets, 1 duplicate merged, 4 doubtful, 1 unreadable\n",
    }
  })
}

test "a name is spelled as it was first typed with each number" with scenarios {
  input = "a1955\n1999 RQ36\n1566 Icarus\n(1656) ICARUS\n"
  with_tool(() => {
    write_file("known", "101955 Bennu (1999 RQ36)\n361955\n1566 = 1656\n")
    expect run_command("reconcile -a known", input) == CommandResult {
      exit_code: 1,
      stdout: """
        TARGET    PACKED  LISTED AS
        (1566)    01566   1566 Icarus (line 3), (1656) ICARUS (line 4)
          ! The aliases give this target more than one permanent number: also (1656).
          ! No alias gives the name Icarus to (1566).
          ! No alias gives the name ICARUS to (1656).
        (101955)  A1955   1999 RQ36 (line 2)
        (361955)  a1955   a1955 (line 1)

        """,
      stderr: "asteroids: 3 targets, 1 duplicate merged, 1 doubtful, 0 unreadable\n",
    }
  })
}

test "names that disagree are marked, where the aliases give none" with scenarios {
  input = "99942 Apophis # a\n(99924) APOPHIS\n99942 Bennu # b\n433 Eros\n(433) EROS\n8 January\n"
    + "Eros\n(99942) apophis\n"
  command = each("reconcile", "reconcile -a known")
  with_tool(() => {
    write_file("known", "99942 (2004 MN4)\n")
    expect run_command(command, input) == CommandResult {
      exit_code: 1,
      stdout: """
        TARGET   PACKED  LISTED AS
        (8)      00008   8 January (line 6)
        (433)    00433   433 Eros (line 4), (433) EROS (line 5)
        (99924)  99924   (99924) APOPHIS (line 2)
          ! APOPHIS is also the name in another row.
        (99942)  99942   99942 Apophis (line 1), 99942 Bennu (line 3), (99942) apophis (line 8)
          ! Apophis is also the name in another row.
          ! This target is listed under more than one name.
        ?        ?       Eros (line 7)
          ! Unreadable: no alias gives that name.

        """,
      stderr: "asteroids: 4 targets, 3 duplicates merged, 2 doubtful, 1 unreadable\n",
    }
  })
}
