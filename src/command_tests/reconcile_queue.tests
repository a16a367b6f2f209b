// The list that reconcile --to prints for the telescope's queue.
import server/scenarios { CommandResult, run_command, write_file }
import ../main { sample_aliases, with_tool }

const example_list: [u8] = embed "../../examples/tonight.txt"
const example_aliases: [u8] = embed "../../examples/aliases.txt"

test "the example files give the queue that README.md shows" with scenarios {
  with_tool(() => {
    write_file("tonight", example_list)
    write_file("known", example_aliases)
    done = run_command("reconcile tonight --aliases known --to packed")
    expect done.stdout == "00433 # Eros\n99942\nK07T03Z\nK07TF8A\nK07Tf8A\n"
    expect done.stderr.ends_with("5 targets, 2 duplicates merged, 1 doubtful, 1 unreadable\n")
    expect done.exit_code == 1
  })
}

test "reconcile --to prints each asteroid with the comments of its entries" with scenarios {
  night = "# Tonight\n2007 TA10\nApophis # priority 1\n2040 P-L\n1956 PC\n2007 TZ1 # R filter\n"
    + "K04M04N # 60 s\n(101955) 1999 RQ36\nK07Tf8A # faint\n2014 UR116 # 300 s\n00433\n"
  stderr = "asteroids: 8 targets, 2 duplicates merged, 0 doubtful, 0 unreadable\n"
  with_tool(() => {
    write_file("night", night)
    write_file("known", sample_aliases)
    expect run_command("reconcile night -a known --to packed") == CommandResult {
      stdout: "00433\n99942 # priority 1; 60 s\nA1955\nK07T01Z # R filter\nK07T10A\n"
        + "K07Tf8A # faint\nK08X00B # 300 s\nPLS2040\n",
      stderr,
    }

    expect run_command("reconcile --to readable night --aliases known") == CommandResult {
      stdout: "(433)\n(99942) # priority 1; 60 s\n(101955)\n2007 TZ1 # R filter\n2007 TA10\n"
        + "2007 TA418 # faint\n2008 XB # 300 s\n2040 P-L\n",
      stderr,
    }
  })
}

test "the list trims comments, and leaves out empty, repeated and lone ones" with scenarios {
  input = "433 #\n2024 YR4#60 s\r\n(433) Eros #   V  \n# R\n00433 # 60 s\n433 # V\n(433) # v\n"
    + "K24Y04R # field #2; 5500 Å\n620000 #  \n433 # 60 s"
  with_tool(() => {
    done = run_command("reconcile --to packed", input)
    expect done.stdout == "00433 # V; 60 s; v\n~0000\nK24Y04R # 60 s; field #2; 5500 Å\n"
    expect done.exit_code == 0
  })
}

test "the list shows a comment's characters as sort does" with scenarios {
  input = "a0017 # 60 s\tR\u{1b}[0m\n2004 MN4 # early\n99942 # late\n"
  with_tool(() => {
    done = run_command("reconcile --to readable", input)
    expect done.stdout == "(99942) # late\n(360017) # 60 s\tR\u{fffd}[0m\n2004 MN4 # early\n"
    expect done.exit_code == 0
  })
}

test "marks and unreadable entries stay out of the list, and go to standard error" with scenarios {
  (form, stdout) =
    each(("packed", "00433\nK07TF8A\nK07Tf8A\n"), ("readable", "(433)\n2007 TA158\n2007 TA418\n"))
  with_tool(() => {
    expect run_command("reconcile --to {form}", input: "1998 SI\n433\nK07TF8A\n2007 TA418\n")
      == CommandResult {
        exit_code: 1,
        stdout,
        stderr: """
          asteroids: check these rows:
          TARGET      PACKED   LISTED AS
          2007 TA158  K07TF8A  K07TF8A (line 3)
            ! K07TF8A differs from K07Tf8A, on this list, only by the case of a letter.
          ?           ?        1998 SI (line 1)
            ! Unreadable: the half-month and order letters skip I. Did you mean 1998 SJ?
          asteroids: 3 targets, 0 duplicates merged, 1 doubtful, 1 unreadable

          """,
      }
  })
}

test "a good target stays in the list beside its mistyped twin" with scenarios {
  input = "2042 YR4 # R\n1998 SI # faint\n2024 YR4 # 60 s\n"
  with_tool(() => {
    done = run_command("reconcile --to packed", input)
    expect done.stdout == "K24Y04R # 60 s\nK42Y04R # R\n"
    expect done.exit_code == 1 and done.stderr.contains("Unreadable")
  })
}

test "a slip in the aliases doesn't replace a number that's listed" with scenarios {
  with_tool(() => {
    write_file("known", "99942 Apophis (2004 MN4)\n99924 = 2004 MN4\n")
    done =
      run_command("reconcile -a known --to packed", input: "99942 # 60 s\n99930\nK04M04N # V\n")
    expect done.stdout == "99930\n99942 # 60 s; V\n"
    expect done.exit_code == 1 and done.stderr.contains("permanent number: also (99924).")
  })
}

test "a list with no targets prints nothing but its summary" with scenarios {
  with_tool(() => {
    expect run_command("reconcile --to packed", input: "# Clouded out\n\n") == CommandResult {
      stderr: "asteroids: 0 targets, 0 duplicates merged, 0 doubtful, 0 unreadable\n",
    }
  })
}
