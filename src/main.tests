// These tests run the real main on a simulated machine. Those here are of what the commands share:
// options, files and exit codes. Each command's own are in command_tests/.
import server/scenarios { CommandResult, run_command, start_command, write_file }

pub fn with_tool(scene: fn()) { scenarios.run(main, autostart: false, scene) }

pub const sample_aliases = """
  (433) Eros = A898 PA = 1956 PC # bright
   99942 Apophis (2004 MN4)
  101955 Bennu (1999 RQ36)
  85 Io (A865 SA)
  3552 Don Quixote (1983 SA)
  (2024 YR4)
  2014 UR116 = 2008 XB

  """

test "help, and a wrong command line" with scenarios {
  with_tool(() => {
    expect run_command("--help").stdout.contains("usage")
    expect run_command("reconcile -a one -a two").stderr.contains("given twice")
    expect run_command("").exit_code == 2
    expect run_command("convert --to roman 433").exit_code == 2
  })
}

test "--to takes just the two forms, and isn't for sort or explain" with scenarios {
  command =
    each("reconcile --to table", "reconcile --to", "sort --to packed", "explain --to packed")
  with_tool(() => {
    refused = run_command(command, input: "433\n")
    expect refused.exit_code == 2 and refused.stdout == ""
  })
}

test "a slip without quotes is one unreadable entry, as it is in a list" with scenarios {
  (typed, meant) = each(("2024 YR 4", "2024 YR4"), ("2007 T0418", "2007 TO418"), ("1998 S1", ""))
  (command, stdout) = each(("convert", "?\n"), ("explain", ""))
  with_tool(() => {
    stderr = run_command(command, input: typed).stderr.replace("line 1: ", "")
    expect run_command("{command} {typed}") == CommandResult { exit_code: 1, stdout, stderr }
    expect meant == "" or stderr.ends_with("Did you mean {meant}?\n")
  })
}

test "a missing list is reported" with scenarios {
  with_tool(() => {
    expect run_command("sort x")
      == CommandResult { exit_code: 2, stderr: "asteroids: \"x\": no such file or folder\n" }
  })
}

test "every command refuses a missing alias list, or one with a name by itself" with scenarios {
  command = each("convert 433", "convert", "explain", "sort", "reconcile")
  with_tool(() => {
    expect run_command("{command} -a known", input: "433")
      == CommandResult { exit_code: 2, stderr: "asteroids: \"known\": no such file or folder\n" }

    write_file("known", "(433) Eros\n99942 = Apophis\n")
    expect run_command("{command} -a known", input: "433") == CommandResult {
      exit_code: 2,
      stderr: "asteroids: alias list, line 2: can't read \"Apophis\": it isn't shaped like "
        + "2007 TA418, K07Tf8A, (433), 00433 or 2040 P-L.\n",
    }
  })
}

test "either list may begin with two byte order marks, but not with three" with scenarios {
  count = each(1, 2, 3)
  list = "\u{feff}".repeat(count) + "433\n"
  with_tool(() => {
    write_file("known", list)
    expect run_command("convert", input: list).stdout == if count < 3 { "00433\n" } else { "?\n" }
    expect run_command("convert -a known 433").exit_code == if count < 3 { 0 } else { 2 }
  })
}

test "bytes that aren't UTF-8 neither end a line nor hide the end of one" with scenarios {
  stray: List<u8> =
    each([0x85], [0xc2], [0xe2, 0x80], [0x80, 0xa8], [0xc0, 0x8a], [0xe0, 0x82, 0x85])
  with_tool(() => {
    expect run_command("convert", input: concat(["1 #", stray, "2\n3 #", stray, "\u{85}4"]))
      == CommandResult { stdout: "00001\n00003\n00004\n" }
  })
}

test "a reader that goes away ends the tool with 141" with scenarios {
  with_tool(() => {
    process = start_command("convert 433")
    process.close_output()
    expect process.wait_for_exit(1m) == 141
  })
}
