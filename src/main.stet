// The command line: reads the arguments and the catalog, and prints the answer.
import cli
import cores
import io
import system
import ./catalog { Catalog, Position }
import ./explanation
import ./find
import ./invented
import ./listing { Listing }
import ./report { Report }
import ./tally { Top }

// Finds the largest groups of fish species in which every pair can share an aquarium.
data Options {
  catalog: cli.File?,  // read the species from this CSV file, and not the built-in catalog
  command: Command,
}

type Command =
  | find(Find)                           // list the largest communities
  | explain(species: Text, other: Text)  // say why two species clash, if they do
  | catalog                              // print the catalog as CSV

data Find {
  favorites: List<Text>,       // a species that every community has to have
  top: Top = 10,               // how many communities to list
  time_limit: Duration = 30s,  // cut the search short after this long
  max_steps: Steps?,           // cut it short after this many steps, which is repeatable
}

type Steps = Int where it >= 0, "can't be negative"

Find is cli.Cli {
  favorites as "-w --with SPECIES", top as "-n --top N", max_steps as "--max-steps N"
}

Options is cli.Cli { catalog as "-c --catalog FILE", command as "COMMAND" }

table Exit        | code: u8 {
  done            | 0
  favorites_clash | 1
  bad_input       | 2
  cut_short       | 3
  output_lost     | 4
}

data Failure { exit: Exit, message: Text }

fn main() -> u8 {
  options = cli.read<Options>("aquarium") catch e { return cli.report(e) }
  exit = run(options) catch failure {
    return io.report(failure.exit.code, "aquarium: {system.unquoted_line(failure.message)}")
  }

  exit.code
}

fn run(options: Options) -> Exit {
  file = options.catalog else return obey(invented.built_in, options.command)
  obey(read_catalog(file), options.command)
}

fn obey(catalog: Catalog, command: Command) -> Exit {
  match command {
    :find(request) => return run_find(catalog, request)
    :explain(name, other_name) => run_explain(catalog, name, other_name)
    :catalog => print(catalog.to_csv())
  }

  :done
}

fn run_find(catalog: Catalog, request: Find) -> Exit {
  var favorites = List<Position>()
  for name in request.favorites { favorites.push_unique(look_up(catalog, name)) }

  limits = find.Limits { max_steps: request.max_steps, time: request.time_limit }
  report = find.largest(catalog, favorites, request.top, limits) catch clash {
    reasons =
      clash.pairs.map(((a, b)) => explanation.explain(catalog.species(a), catalog.species(b)))
    print("No community can have all of these favorites.\n\n{reasons.join("\n")}")
    return :favorites_clash
  }

  print_report(report, catalog)
  if report.cutoff is none { :done } else { :cut_short }
}

fn run_explain(catalog: Catalog, name: Str, other_name: Str) {
  (first, second) = (look_up(catalog, name), look_up(catalog, other_name))
  if first == second {
    fail Failure { exit: :bad_input, message: "name two different species" }
  }

  print(explanation.explain(catalog.species(first), catalog.species(second)))
}

fn read_catalog(file: cli.File) -> Catalog {
  text = io.read_text(file.path()) catch e { fail Failure { exit: :bad_input, message: "{e}" } }
  Catalog.from_csv(text) catch e { fail Failure { exit: :bad_input, message: "{file}: {e}" } }
}

fn look_up(catalog: Catalog, name: Str) -> Position {
  catalog.find(name)
    else fail Failure { exit: :bad_input, message: "the catalog has no species named \"{name}\"" }
}

// The allocator would keep a freed buffer for the core that printed it, and not one that needs it.
locked port Spares = SpareBuffers { borrow, give_back }

type SpareBuffers { buffers: List<List<u8>> = [] }

fn SpareBuffers.borrow(edit self) -> List<u8> {
  var buffer = @buffers.pop() else []
  buffer.reserve(1 << 20)  // Room that's never written to takes no memory, and saves growing.
  buffer
}

fn SpareBuffers.give_back(edit self, take buffer: List<u8>) {
  buffer.clear()
  @buffers.push(buffer)
}

fn print_report(report: Report, catalog: Catalog) {
  archives = report.largest.archives
  var listing = Listing.new(archives, report.largest.count)
  if listing.is_short() {
    var text = report.opening().into_bytes()
    while listing.next(archives) is some(batch) { report.describe(batch, catalog, edit text) }
    text.extend(report.ending())
    return print(text)
  }

  // Only one core can write at a time, so the others sort, check and word the batches to come.
  print(report.opening())
  with Spares = SpareBuffers {} {
    _ = cores.fold_stream(
      listing,
      (edit source) => source.next(archives),
      :in_order,
      (),
      batch => {
        var text = Spares.borrow()
        report.describe(batch, catalog, edit text)
        text
      },
      (edit _, take text) => {
        print(text)
        Spares.give_back(text)
      },
    )
  }

  print(report.ending())
}

fn print(text: [u8]) {
  io.with_stdout(add => add(text)) catch e {
    fail Failure { exit: :output_lost, message: "the output is incomplete: {e}" }
  }
}
