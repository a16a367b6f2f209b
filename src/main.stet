// The command line, the files and the exit codes. No other module uses a port.
import cli
import io
import time
import ./alias_list { UnreadableAlias }
import ./aliases { Aliases }
import ./diagnosis
import ./entries { Entry }
import ./forms { Form }
import ./reports { Report }

// Works with asteroid designations, readable (2007 TA418) or packed (K07Tf8A).
// It also reads catalog forms, such as '(433) Eros', and the names that --aliases gives.
// A command that's given no designations or file reads a list from standard input.
type Command =
  | convert(designations: List<Text>, ConvertOptions)   // print each designation in its other form
  | explain(designations: List<Text>, Options)          // say what each part of a designation means
  | sort(list: cli.FileOrDash?, Options)                // print a list's lines in true sequence
  | reconcile(list: cli.FileOrDash?, ReconcileOptions)  // merge, sort and check a target list

data Options {
  aliases: cli.File?,  // a list with lines such as: (433) Eros = A898 PA = 1956 PC
}

data ConvertOptions {
  aliases: cli.File?,  // a list with lines such as: (433) Eros = A898 PA = 1956 PC
  to: Form?,           // print them all in this form
}

data ReconcileOptions {
  aliases: cli.File?,  // a list with lines such as: (433) Eros = A898 PA = 1956 PC
  to: Form?,           // print a list in this form, in place of the table
}

Command is cli.Cli
Options is cli.Cli { aliases as "-a --aliases FILE" }
ConvertOptions is cli.Cli { aliases as "-a --aliases FILE", to as "--to" }
ReconcileOptions is cli.Cli { aliases as "-a --aliases FILE", to as "--to" }

// Bytes that aren't UTF-8 only spoil the entry that they're in.
fn read_text(path: Path?) -> Text { io.reader_or_stdin(path).read_all().utf8_lossy() }

fn read_aliases(file: cli.File?) -> Aliases {
  list: Text = if file is some(given) { read_text(given.path()) } else { "" }
  alias_list.parse(list)
}

fn read_list(path: Path?, aliases: Aliases) -> List<Entry> {
  entries.from_list(read_text(path), aliases)
}

fn arguments_or_stdin(arguments: [Text], aliases: Aliases) -> List<Entry> {
  if arguments.is_empty() { return read_list(none, aliases) }
  entries.from_arguments(arguments, aliases)
}

fn run(command: Command) -> Report {
  match command {
    :convert(designations, options) =>
      reports.convert(arguments_or_stdin(designations, read_aliases(options.aliases)), options.to)
    :explain(designations, options) =>
      reports.explain(arguments_or_stdin(designations, read_aliases(options.aliases)))
    :sort(list, options) => reports.sort(read_list(list?.path(), read_aliases(options.aliases)))
    :reconcile(list, options) => {
      aliases = read_aliases(options.aliases)
      given = read_list(list?.path(), aliases)
      reports.reconcile(given, aliases, time.date(Clock.now()), options.to)
    }
  }
}

fn refuse_aliases(unreadable: [UnreadableAlias]) -> u8 {
  for alias in unreadable {
    reason = diagnosis.why_unreadable(alias.text)
    message = reports.unreadable_message(alias.line_number, alias.text, reason)
    io.print_error("asteroids: alias list, {message}")
  }

  2
}

fn print_report(report: Report) -> u8 {
  // Exit codes 0 and 1 both mean that the whole output was written.
  claim if result <= 1 {
    io.printed() == report.output and (result == 1) == report.has_problems
  }

  io.with_stdout(add => add(report.output)) catch e {
    return io.report(3, "asteroids: the output is incomplete: {e}")
  }

  for message in report.messages { io.print_error("asteroids: {message}") }
  if report.has_problems { 1 } else { 0 }
}

fn main() -> u8 {
  command = cli.read<Command>("asteroids", reject_repeats: true) catch e { return cli.report(e) }
  report = run(command) catch e {
    return match e {
      io.Error(error) => io.report(2, "asteroids: {error}")
      alias_list.UnreadableAliases(failure) => refuse_aliases(failure.unreadable)
    }
  }

  print_report(report)
}
