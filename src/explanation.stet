// Says in words why a pair of species gets along or clashes, and why one doesn't suit a tank.
import ./catalog { Catalog, Position }
import ./compatibility { Clash, Harm, clashes, gets_along }
import ./species { Length, Measure, Species }
import ./suitability { Misfit, MyTank }

pub fn explain(a: Species, b: Species) -> Text {
  claim if gets_along(a, b) {
    result == "{a.name} and {b.name} get along.\n"
  } else {
    "{a.name} and {b.name} clash:\n- ".bytes.is_prefix_of(result)
  }

  reasons = clashes(a, b)
  if reasons.is_empty() { return "{a.name} and {b.name} get along.\n" }

  var text = "{a.name} and {b.name} clash:\n"
  for at, clash in reasons {
    invariant at == 0 or "{a.name} and {b.name} clash:\n- ".bytes.is_prefix_of(text)

    text.add("- {describe(clash, a, b)}.\n")
  }

  text
}

fn describe(clash: Clash, a: Species, b: Species) -> Text {
  match clash {
    :salinity =>
      "{a.name} needs {a.salinity.name} water, but {b.name} needs {b.salinity.name} water"
    :water(measure) => "{need(a, measure)}, but {need(b, measure)}"
    :harm(harm, :first) => describe_harm(a, harm, b)
    :harm(harm, :second) => describe_harm(b, harm, a)
    :territory => "Both would fight for the {a.zone.name} of the tank"
  }
}

fn need(fish: Species, measure: Measure) -> Text {
  "{fish.name} needs {measure.describe(fish.range(measure))}"
}

fn describe_harm(fish: Species, harm: Harm, victim: Species) -> Text {
  match harm {
    :eats =>
      "{fish.name} ({fish.diet.name}, {length(fish)}) would eat {victim.name} ({length(victim)})"
    :bullies =>
      "{fish.name} ({fish.temperament.name}) would bully {victim.name} ({victim.temperament.name})"
    :nips_fins => "{fish.name} would nip the long fins of {victim.name}"
  }
}

pub fn explain_fit(tank: MyTank, catalog: Catalog, at: Position) -> Text {
  claim if tank.is_suited_by(catalog, at) {
    result == "{catalog.species(at).name} suits this tank.\n"
  } else {
    "{catalog.species(at).name} doesn't suit this tank:\n".bytes.is_prefix_of(result)
  }

  fish = catalog.species(at)
  reasons = tank.misfits(catalog, at)
  if reasons.is_empty() { return "{fish.name} suits this tank.\n" }

  var text = "{fish.name} doesn't suit this tank:\n"
  for misfit in reasons { text.add("- {describe_misfit(fish, misfit)}.\n") }
  text
}

// Returns a block of text for each of the group that doesn't suit, in the group's order.
pub fn explain_unsuited(tank: MyTank, catalog: Catalog, group: [Position]) -> List<Text> {
  claim result.is_empty() == group.all(at => tank.is_suited_by(catalog, at))

  group.filter(at => not tank.suits(catalog, at)).map(at => explain_fit(tank, catalog, at))
}

fn describe_misfit(fish: Species, misfit: Misfit) -> Text {
  match misfit {
    :salinity(kind) =>
      "{fish.name} needs {fish.salinity.name} water, but the tank has {kind.name} water"
    :water(measure, range) => "{need(fish, measure)}, but the tank has {measure.describe(range)}"
    :length(limit) => "{fish.name} grows to {length(fish)}, but the limit is {in_cm(limit)}"
    :left_out => "{fish.name} is left out by --without"
  }
}

fn length(fish: Species) -> Text { in_cm(fish.length_cm) }

fn in_cm(size: Length) -> Text { "{size.text().without_trailing_zeros()} cm" }
