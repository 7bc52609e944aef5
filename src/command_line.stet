// The commands and their options. The comments on these declarations are the text of --help.
import cli
import ./tally { Top, top_range }
import ./tank_options { TankOptions }

// Finds the largest groups of fish species in which every pair can share an aquarium.
// The tank options, from --salinity to --without, describe the tank that you have. For example:
//
// aquarium find --temp 24-26 --ph 6.8-7.2 --dgh 8-10
//
pub data Options {
  catalog: cli.File?,  // read the species from this CSV file, and not the built-in catalog
  tank_options: TankOptions,
  command: Command,
}
  where command is not :explain(_, none) or tank_options.has_any(),
    "too few arguments for SPECIES OTHER: expected 2, unless there's a tank option"

pub type Command =
  | find(Find)                            // list the largest communities
  | explain(species: Text, other: Text?)  // say whether one suits the tank, or two get along
  | catalog                               // print the catalog as CSV

pub data Find {
  favorites: List<Text>,       // a species that every community has to have
  top: Top = 10,               // how many communities to list, up to 1,000,000
  time_limit: Duration = 30s,  // cut the search short after this long
  max_steps: Steps?,           // cut it short after this many steps, which is repeatable
  brief: Bool,                 // for a near copy of the community above, say only what differs
}

pub type Steps = Int where it >= 0, "can't be negative"

pub Find is cli.Cli {
  favorites as "-w --with SPECIES", top as "-n --top N", max_steps as "--max-steps N"
}

pub Options is cli.Cli { catalog as "-c --catalog FILE", command as "COMMAND" }

// Returns a better message for the mistakes that cli would word badly, and none for the rest.
pub fn reworded(mistake: cli.Error) -> Text? {
  option = "{mistake.name}"
  if is_overlong_top(mistake) { return "{option}: {top_range}" }

  // cli would suggest the nearest name that's allowed here, which for --with is its opposite.
  if mistake.reason is :unknown_option and is_option_of_find(option) {
    return "{option} is an option of find, and goes after \"find\""
  }

  none
}

// cli refuses a number that's too long for an Int before Top's own rule can give the limit. That
// has no `reason` of its own, so this asks cli how it refuses such a number.
fn is_overlong_top(mistake: cli.Error) -> Bool {
  overlong = "{Int.max_value()}0"
  _ = cli.parse<Find>("aquarium", ["--top", overlong]) catch e { return "{e}" == "{mistake}" }
  false
}

fn is_option_of_find(name: Str) -> Bool {
  _ = cli.parse<Find>("aquarium", [name]) catch e { return e.reason is :missing_value }
  name != "--"  // That's the unknown name in --=x, and by itself it just ends the options.
}
