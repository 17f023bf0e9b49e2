// heapsift [OPTIONS] SNAPSHOT...
import cli
import cores
import io
import printf
import system
import tasks
import ./analysis
import ./digest { Digester }
import ./dump
import ./forms { Declarations, Plan }
import ./graph { Rules }
import ./loaded { Loaded }
import ./loading
import ./machine { Machine, Span }
import ./report
import ./segment { Segment }
import ./stated { FieldName, Warning }

const usually_listed = 10

// Learns which words of a heap are links, by comparing snapshots of it.
data Options {
  snapshots: Files,
  starts_only: Bool,  // links only ever point at a block's first byte
  null: List<Span>,  // a link may also hold this value, or any in LOW-HIGH, such as ROM's addresses
  // blocks of TYPE have HEAD ordinary words, and then elements of SIZE words each, while TYPE:none
  // says that it's no array
  array: Declarations,
  guess_arrays: Bool,  // take any other type with three or more lengths for an array
  data: List<FieldName>,  // this field is a plain number (WORD is its row's label, such as 3 or 2+)
  all: Bool,  // list every block of extra garbage, and not just the first 10 in each snapshot
}

Options is cli.Cli {
  snapshots as "SNAPSHOT",
  null as "--null VALUE",
  array as "--array TYPE:HEAD:SIZE",
  data as "--data TYPE:WORD"
}

type Files = List<cli.File> where it.size > 0

type Refused { message: Text }

fn name_of(file: cli.File) -> Text { printf.replace_control_chars(file.text()) }

fn load(file: cli.File, take spare: List<Segment>) -> Loaded {
  loading.load(file.path(), spare) catch e {
    message = match e {
      io.Error(reason) => reason.unquoted()
      else => "{name_of(file)}: {e}"
    }

    fail Refused { message }
  }
}

fn warn(warning: Warning) {
  io.print_error(match warning {
    :left_out(name, obstacle) => "heapsift: --data {name} is left out: {obstacle.reason}"
    :relies_on_guess(name, guess) =>
      "heapsift: --data {name} relies on a guess: if it's right, add --array {guess}"
  })
}

fn main() -> u8 {
  // If any snapshot is refused, nothing is learned or reported.
  claim before analysis.write_report(_, _, _, _, _, _, _, _) {
    load never failed and loading.load never failed
  }

  // The traces go by the layouts that were printed, and no others.
  claim before Rules.of(traced, _) { report.write_layouts(layouts: traced) returned _ }

  options = cli.read<Options>("heapsift") catch e { return cli.report(e) }
  machine = Machine { starts_only: options.starts_only, nulls: options.null }
  var digester = Digester.new(machine, cores.count()), spare = List<Segment>()
  for i, file in options.snapshots {
    loaded = load(file, spare) catch e {
      return io.report(1, "heapsift: {system.unquoted_line(e.message)}")
    }

    spare = digester.add(loaded, is_last: i == options.snapshots.size - 1)
  }

  names = options.snapshots.map(name_of)
  most_listed = if options.all { dump.max_words } else { usually_listed }
  plan = Plan.of(options.array, options.guess_arrays)
  var (digests, counts) = digester.finish()
  io.with_stdout(
    add => analysis.write_report(
      edit digests,
      counts,
      plan,
      options.data,
      names,
      most_listed,
      warn,
      add,
    )
  ) catch e {
    return io.report(3, "heapsift: the report is incomplete: {e}")
  }

  // Freeing the digests a list at a time would only delay the exit.
  tasks.quit(0)
}
