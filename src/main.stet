// The command line: reads the arguments and the catalog, and prints the answer.
import cli
import io
import system
import ./catalog { Catalog }
import ./explanation
import ./find
import ./invented
import ./ranking { Top }

// Finds the largest groups of fish species in which every pair can share an aquarium.
data Options {
  catalog: cli.File?,  // read the species from this CSV file, and not the built-in catalog
  command: Command,
}

type Command =
  | find(Find)                           // list the largest communities
  | explain(species: Text, other: Text)  // say why two species clash, if they do
  | catalog                              // print the catalog as CSV

data Find {
  top: Top = 10,  // how many communities to list
}

Find is cli.Cli { top as "-n --top N" }
Options is cli.Cli { catalog as "-c --catalog FILE", command as "COMMAND" }

table Exit    | code: u8 {
  done        | 0
  bad_input   | 2
  output_lost | 4
}

data Failure { exit: Exit, message: Text }

fn main() -> u8 {
  options = cli.read<Options>("aquarium") catch e { return cli.report(e) }
  exit = run(options) catch failure {
    return io.report(failure.exit.code, "aquarium: {system.unquoted_line(failure.message)}")
  }

  exit.code
}

fn run(options: Options) -> Exit {
  catalog = if options.catalog is some(file) { read_catalog(file) } else { invented.catalog() }
  match options.command {
    :find(request) => {
      print(find.largest(catalog.species, request.top).text(catalog.species))
      :done
    }
    :explain(name, other_name) => {
      (first, second) = (look_up(catalog, name), look_up(catalog, other_name))
      if first == second {
        fail Failure { exit: :bad_input, message: "name two different species" }
      }

      print(explanation.explain(catalog.species[first], catalog.species[second]))
      :done
    }
    :catalog => {
      print(catalog.to_csv())
      :done
    }
  }
}

fn read_catalog(file: cli.File) -> Catalog {
  text = io.read_text(file.path()) catch e { fail Failure { exit: :bad_input, message: "{e}" } }
  Catalog.from_csv(text) catch e { fail Failure { exit: :bad_input, message: "{file}: {e}" } }
}

fn look_up(catalog: Catalog, name: Str) -> Int {
  catalog.find(name)
    else fail Failure { exit: :bad_input, message: "the catalog has no species named \"{name}\"" }
}

fn print(text: Str) {
  io.with_stdout(add => add(text)) catch e {
    fail Failure { exit: :output_lost, message: "the output is incomplete: {e}" }
  }
}
