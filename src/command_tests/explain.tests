import server/scenarios { CommandResult, run_command, write_file }
import ../main { sample_aliases, with_tool }

test "explain takes each kind of designation, in either form" with scenarios {
  with_tool(() => {
    expect run_command("explain 'A898 PA' _QC0000 '~000z' T2S1010") == CommandResult {
      stdout: """
        A898 PA is a provisional designation, packed as I98P00A
          I98  year 1898 (I is 18)
          P    half-month: August 1-15
          00   0 trips through the alphabet
          A    order letter 1 of 25 (I is skipped)
          It's number 1 in its half-month: 0 x 25 + 1.

        2026 CA620 is a provisional designation, packed as _QC0000
          _     the extended form, which starts at number 15,501 in a half-month
          Q     year 2026 (Q is 26)
          C     half-month: February 1-15
          0000  add 0, in base 62 (0-9, A-Z, a-z)
                which makes 620 trips through the alphabet, and order letter 1 of 25 (I is skipped)
          It's number 15,501 in its half-month: 620 x 25 + 1.

        (620061) is a permanent number, packed as ~000z
          ~     start at 620,000
          000z  add 61, in base 62 (0-9, A-Z, a-z)

        1010 T-2 is a survey designation, packed as T2S1010
          T2S   the second Trojan survey, of 1973
          1010  its object 1010

        """,
    }
  })
}

test "explain writes just what a name or a catalog form stands for" with scenarios {
  with_tool(() => {
    write_file("known", sample_aliases)
    expect run_command("explain -a known Eros '(101955) 1999 RQ36'") == CommandResult {
      stdout: """
        (433) is a permanent number, packed as 00433
          00433  the number, in five digits

        (101955) is a permanent number, packed as A1955
          A     10 ten-thousands (A-Z are 10-35, a-z are 36-61)
          1955  the last four digits

        """,
    }
  })
}

test "explain separates its answers, and goes on past what it can't read" with scenarios {
  with_tool(() => {
    (first, second) = (run_command("explain 433"), run_command("explain", input: "K07Tf8A"))
    expect first.exit_code == 0 and first.stdout.starts_with("(433) is")
    expect second.exit_code == 0 and second.stdout.starts_with("2007 TA418 is")

    both = run_command("explain 433 oops K07Tf8A")
    expect both.stdout == "{first.stdout}\n{second.stdout}"
    expect both.exit_code == 1 and both.stderr.starts_with("asteroids: can't read \"oops\"")
  })
}
