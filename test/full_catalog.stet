// Compares the built program, with its real vector instructions, against the plain search on the
// whole built-in catalog.
import error
import exec
import /src/compatibility { gets_along }
import /src/invented
import /src/species { Species }
import ./plain { Answer }

fn main() {
  catalog = invented.built_in.all_species()
  pairs = catalog.map(a => catalog.map(b => gets_along(a, b)))
  all = plain.all_communities(pairs)
  for top in [1, 10, 20_000] { compare(catalog, all, top, favorite: none) }
  for favorite in 0..catalog.size by 83 { compare(catalog, all, 100, favorite) }
}

fn compare(catalog: [Species], all: [List<Size>], top: Int, favorite: Size?) {
  program = Env.get("PROGRAM") else fail error.other("PROGRAM isn't set")
  command: Command = if favorite is some(at) {
    "{program} find --top {top} --with {exec.any_argument(catalog[at].name)}"
  } else {
    "{program} find --top {top}"
  }

  favorites: List<Size> = if favorite is some(at) { [at] } else { [] }
  expected = plain.best_of(all, top, favorites)
  output = exec.output(command, timeout: 5m, max_output_bytes: 1 << 28)
  if not output.starts_with("Search complete") or read_answer(catalog, output) != expected {
    fail error.other("the program and the plain search differ")
  }
}

fn read_answer(catalog: [Species], output: Str) -> Answer {
  positions = Map.of_pairs(List.filled_by(catalog.size, at => ("{catalog[at].name}", Size(at))))
  var answer = Answer { communities: [], unlisted_ties: 0 }
  for line in output.lines() {
    if line.contains(" species in ") {
      answer.communities.push([])
    } else if line.starts_with(" ") {
      for name in line.trim_suffix(",").split(',') {
        position = positions.get(name.trim()) else panic("an unknown species was listed")
        answer.communities[answer.communities.size - 1].push(position)
      }
    } else if line.strip_prefix("Not listed: ") is some(rest) {
      answer.unlisted_ties = rest.cut(' ').0.replace(",", "").to_int() else panic("not a count")
    }
  }

  answer
}
