// heapsift SNAPSHOT...
import cli
import cores
import io
import printf
import system
import ./dump
import ./heap { Heap }

// Reads heap snapshots, and prints the size of each.
data Options { snapshots: Files }

Options is cli.Cli { snapshots as "SNAPSHOT" }

type Files = List<cli.File> where it.size > 0

type Refused { message: Text }

fn name_of(file: cli.File) -> Text { printf.replace_control_chars(file.text()) }

fn load(file: cli.File) -> Heap {
  text = io.read(file.path()) catch e { fail Refused { message: e.unquoted() } }
  snapshot = dump.parse(text) catch e { fail Refused { message: "{name_of(file)}: {e}" } }
  Heap.of(snapshot)
}

fn main() -> u8 {
  options = cli.read<Options>("heapsift") catch e { return cli.report(e) }
  heaps = cores.map(options.snapshots, file => load(file)) catch e {
    return io.report(1, "heapsift: {system.unquoted_line(e.message)}")
  }

  for i, loaded in heaps {
    Console.print(
      "{name_of(options.snapshots[i])}: {loaded.blocks.size.with_noun("block", "blocks")}"
    )
  }

  0
}
