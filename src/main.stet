// Reads the command line and the catalog, and hands them to one of the three commands.
import cli
import io
import ./catalog { Catalog }
import ./catalog_command { run_catalog }
import ./command_line { Options }
import ./explain_command { run_explain }
import ./find
import ./find_command { run_find, tells_how_search_ended }
import ./invented
import ./output { BadInput, Exit, OutputLost, complain, print }

// All output goes through `print`, which notices if it's lost. cli would print only the help.
claim never uses Stdout except [print, cli.read, cli.report]
claim never uses Console except [print, cli.read, cli.report]
claim before cli.read<Options>(_, _, _, _, prints_help) { not prints_help }
claim before cli.report(refusal) { refusal.reason is not :help }

fn main() -> u8 {
  claim tells_how_search_ended(result)
  claim before find_command.run_search(_, _, _, _) { not print called }

  options = cli.read<Options>("aquarium", prints_help: false) catch e {
    return if e.reason is :help { print_help(e.help) } else { refuse(e) }
  }

  exit = run(options) catch failure {
    return match failure {
      BadInput(problem) => complain(:bad_input, problem.message)
      OutputLost(problem) => complain(:output_lost, problem.message)
    }
  }

  exit.code
}

fn print_help(lines: [LogLine]) -> u8 {
  text = lines.map(line => "{line}\n").join("")
  print(text) catch problem { return complain(:output_lost, problem.message) }
  Exit.done.code
}

fn refuse(mistake: cli.Error) -> u8 {
  message = command_line.reworded(mistake) else return cli.report(mistake)
  complain(:bad_input, "{message} (see --help)")
}

fn run(options: Options) -> Exit {
  claim if succeeds { tells_how_search_ended(result.code) }
  claim if fails BadInput(_) { find.largest never returned _ }

  file = options.catalog else return obey(invented.built_in, options)
  obey(read_catalog(file), options)
}

fn obey(catalog: Catalog, options: Options) -> Exit {
  claim if succeeds { tells_how_search_ended(result.code) }
  claim if fails BadInput(_) { find.largest never returned _ }

  match options.command {
    :find(request) => return run_find(catalog, request, options.tank_options)
    :explain(name, other_name) => run_explain(catalog, name, other_name, options.tank_options)
    :catalog => run_catalog(catalog, options.tank_options)
  }

  :done
}

fn read_catalog(file: cli.File) -> Catalog {
  text = io.read_text(file.path()) catch e { fail BadInput { message: "{e}" } }
  Catalog.from_csv(text) catch e { fail BadInput { message: "{file}: {e}" } }
}
