// How reconcile merges a list into its table.
import server/scenarios { CommandResult, run_command, write_file }
import ../main { sample_aliases, with_tool }

test "reconcile merges equal and linked targets" with scenarios {
  with_tool(() => {
    write_file("tonight", "K07Tf8A\n1956 PC\n2007 TZ3\n2007 TA418\nA898 PA\n\nK07Tf8A\n")
    write_file("known", "433 = A898 PA = 1956 PC\n1 = A801 AA\n")
    expect run_command("reconcile tonight --aliases known") == CommandResult {
      stdout: """
        TARGET      PACKED   LISTED AS
        (433)       00433    1956 PC (line 2), A898 PA (line 5)
        2007 TZ3    K07T03Z  2007 TZ3 (line 3)
        2007 TA418  K07Tf8A  K07Tf8A (lines 1, 7), 2007 TA418 (line 4)

        """,
      stderr: "asteroids: 3 targets, 3 duplicates merged, 0 doubtful, 0 unreadable\n",
    }

    expect run_command("reconcile tonight").stderr
      == "asteroids: 4 targets, 2 duplicates merged, 0 doubtful, 0 unreadable\n"
  })
}

test "reconcile merges names and catalog forms, and gives each fault its reason" with scenarios {
  night = "Eros\n1956 PC\n99942 Apophis (2004 MN4)\nK04M04N\n(1566) Icarus\nToutatis\nIcarus\n"
    + "(85) Eros\n(433) Erso\n99924 (2004 MN4)\n"
  with_tool(() => {
    write_file("night", night)
    write_file("known", sample_aliases + "(1566) Icarus\n(1656) Icarus\n")
    expect run_command("reconcile night -a known") == CommandResult {
      exit_code: 1,
      stdout: """
        TARGET   PACKED  LISTED AS
        (433)    00433   Eros (line 1), 1956 PC (line 2)
        (1566)   01566   (1566) Icarus (line 5)
        (99942)  99942   99942 Apophis (2004 MN4) (line 3), K04M04N (line 4)
        ?        ?       Toutatis (line 6)
          ! Unreadable: no alias gives that name.
        ?        ?       Icarus (line 7)
          ! Unreadable: the aliases give that name to more than one number.
        ?        ?       (85) Eros (line 8)
          ! Unreadable: the aliases give that name to (433).
        ?        ?       (433) Erso (line 9)
          ! Unreadable: the aliases call (433) Eros.
        ?        ?       99924 (2004 MN4) (line 10)
          ! Unreadable: the aliases link 2004 MN4 to (99942).

        """,
      stderr: "asteroids: 3 targets, 2 duplicates merged, 0 doubtful, 5 unreadable\n",
    }
  })
}

test "a comment doesn't hide the targets after a Unicode line end" with scenarios {
  with_tool(() => {
    expect run_command("reconcile", input: "433 # Eros\u{2028}99942 # Apophis\u{2029}2024 YR4\n")
      == CommandResult {
        stdout: """
          TARGET    PACKED   LISTED AS
          (433)     00433    433 (line 1)
          (99942)   99942    99942 (line 2)
          2024 YR4  K24Y04R  2024 YR4 (line 3)

          """,
        stderr: "asteroids: 3 targets, 0 duplicates merged, 0 doubtful, 0 unreadable\n",
      }
  })
}

test "a comment doesn't hide a link in the alias list" with scenarios {
  with_tool(() => {
    write_file("tonight", "2004 MN4 # first\r\n\u{c}99942 # again\u{b}A898 PA\n")
    write_file("known", "433 = A898 PA # Eros\u{85}99942 = 2004 MN4\n")
    expect run_command("reconcile tonight --aliases known") == CommandResult {
      stdout: """
        TARGET   PACKED  LISTED AS
        (433)    00433   A898 PA (line 4)
        (99942)  99942   2004 MN4 (line 1), 99942 (line 3)

        """,
      stderr: "asteroids: 2 targets, 1 duplicate merged, 0 doubtful, 0 unreadable\n",
    }
  })
}

test "reconcile prints no targets if the alias list is missing or damaged" with scenarios {
  with_tool(() => {
    expect run_command("reconcile -a known", input: "433")
      == CommandResult { exit_code: 2, stderr: "asteroids: \"known\": no such file or folder\n" }

    write_file("known", "1 = A801 AA\n433 = Eros\n2 =\n")
    refused = run_command("reconcile -a known", input: "433")
    expect refused.exit_code == 2 and refused.stdout == "" and refused.stderr.lines().size == 2
    expect refused.stderr.starts_with("asteroids: alias list, line 2: can't read \"Eros\"")
  })
}
