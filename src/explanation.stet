// Says in words why a pair of species gets along or clashes.
import ./compatibility { Clash, Harm, clashes, gets_along }
import ./species { Measure, Species }

pub fn explain(a: Species, b: Species) -> Text {
  claim if gets_along(a, b) {
    result == "{a.name} and {b.name} get along.\n"
  } else {
    "{a.name} and {b.name} clash:\n- ".bytes.is_prefix_of(result)
  }

  reasons = clashes(a, b)
  if reasons.is_empty() { return "{a.name} and {b.name} get along.\n" }

  var text = "{a.name} and {b.name} clash:\n"
  for at, clash in reasons {
    invariant at == 0 or "{a.name} and {b.name} clash:\n- ".bytes.is_prefix_of(text)

    text.add("- {describe(clash, a, b)}.\n")
  }

  text
}

fn describe(clash: Clash, a: Species, b: Species) -> Text {
  match clash {
    :salinity =>
      "{a.name} needs {a.salinity.name} water, but {b.name} needs {b.salinity.name} water"
    :water(measure) => "{need(a, measure)}, but {need(b, measure)}"
    :harm(harm, :first) => describe_harm(a, harm, b)
    :harm(harm, :second) => describe_harm(b, harm, a)
    :territory => "Both would fight for the {a.zone.name} of the tank"
  }
}

fn need(fish: Species, measure: Measure) -> Text {
  "{fish.name} needs {measure.describe(fish.range(measure))}"
}

fn describe_harm(fish: Species, harm: Harm, victim: Species) -> Text {
  match harm {
    :eats =>
      "{fish.name} ({fish.diet.name}, {length(fish)}) would eat {victim.name} ({length(victim)})"
    :bullies =>
      "{fish.name} ({fish.temperament.name}) would bully {victim.name} ({victim.temperament.name})"
    :nips_fins => "{fish.name} would nip the long fins of {victim.name}"
  }
}

fn length(fish: Species) -> Text { "{fish.length_cm.text().without_trailing_zeros()} cm" }
