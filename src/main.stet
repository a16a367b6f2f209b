// The command line, the files and the exit codes. No other module uses a port.
import cli
import io
import time
import ./alias_list { UnreadableAlias }
import ./diagnosis
import ./entries { Entry }
import ./forms { Form }
import ./reports { Report }

// Works with asteroid designations, readable (2007 TA418) or packed (K07Tf8A).
// A command that's given no designations or file reads a list from standard input.
type Command =
  | convert(designations: List<Text>, ConvertOptions)   // print each designation in its other form
  | explain(designations: List<Text>)                   // say what each part of a designation means
  | sort(list: cli.FileOrDash?)                         // print a list's lines in true sequence
  | reconcile(list: cli.FileOrDash?, ReconcileOptions)  // merge, sort and check a target list

data ConvertOptions {
  to: Form?,  // print them all in this form
}

data ReconcileOptions {
  aliases: cli.File?,  // a list with lines such as: 433 = A898 PA = 1956 PC
}

Command is cli.Cli
ConvertOptions is cli.Cli { to as "--to" }
ReconcileOptions is cli.Cli { aliases as "-a --aliases FILE" }

// Bytes that aren't UTF-8 only spoil the entry that they're in.
fn read_text(path: Path?) -> Text {
  io.reader_or_stdin(path).read_all().utf8_lossy().trim_prefix("\u{feff}")
}

fn read_list(path: Path?) -> List<Entry> { entries.from_list(read_text(path)) }

fn arguments_or_stdin(arguments: [Text]) -> List<Entry> {
  if arguments.is_empty() { read_list(none) } else { entries.from_arguments(arguments) }
}

fn run(command: Command) -> Report {
  match command {
    :convert(designations, options) => reports.convert(arguments_or_stdin(designations), options.to)
    :explain(designations) => reports.explain(arguments_or_stdin(designations))
    :sort(list) => reports.sort(read_list(list?.path()))
    :reconcile(list, options) => {
      alias_text: Text = if options.aliases is some(file) { read_text(file.path()) } else { "" }
      aliases = alias_list.parse(alias_text)
      reports.reconcile(read_list(list?.path()), aliases, time.date(Clock.now()))
    }
  }
}

fn refuse_aliases(unreadable: [UnreadableAlias]) -> u8 {
  for alias in unreadable {
    reason = diagnosis.why_unreadable(alias.text)
    message = reports.unreadable_message(alias.line_number, alias.text, reason)
    io.print_error("asteroids: alias list, {message}")
  }

  2
}

fn print_report(report: Report) -> u8 {
  // Exit codes 0 and 1 both mean that the whole output was written.
  claim if result <= 1 {
    io.printed() == report.output and (result == 1) == report.has_problems
  }

  io.with_stdout(add => add(report.output)) catch e {
    return io.report(3, "asteroids: the output is incomplete: {e}")
  }

  for message in report.messages { io.print_error("asteroids: {message}") }
  if report.has_problems { 1 } else { 0 }
}

fn main() -> u8 {
  command = cli.read<Command>("asteroids", reject_repeats: true) catch e { return cli.report(e) }
  report = run(command) catch e {
    return match e {
      io.Error(error) => io.report(2, "asteroids: {error}")
      alias_list.UnreadableAliases(failure) => refuse_aliases(failure.unreadable)
    }
  }

  print_report(report)
}
