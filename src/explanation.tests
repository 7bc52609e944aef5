import ./samples { fish }

test "every reason is given, with the facts behind it" {
  prey = Species { ..fish("Wisp"), temperament: :timid, fins: :long, length_cm: 2.5 }
  hunter = Species {
    ..fish("Puffer"),
    temperament: :nippy,
    diet: :predator,
    salinity: :brackish,
    min_temp_c: 26.5,
    max_temp_c: 30,
    min_ph: 8,
    max_ph: 8,
    min_dgh: 15,
    max_dgh: 25,
  }

  expect explain(prey, hunter) == """
    Wisp and Puffer clash:
    - Wisp needs fresh water, but Puffer needs brackish water.
    - Wisp needs 22 to 26 °C, but Puffer needs 26.5 to 30 °C.
    - Wisp needs pH 6 to 7.5, but Puffer needs pH 8.
    - Wisp needs 4 to 12 dGH, but Puffer needs 15 to 25 dGH.
    - Puffer (predator, 5 cm) would eat Wisp (2.5 cm).
    - Puffer (nippy) would bully Wisp (timid).
    - Puffer would nip the long fins of Wisp.

    """
}

test "a fight over territory is one reason, and not one for each fish" {
  a = Species { ..fish("A"), temperament: :territorial }
  b = Species { ..fish("B"), temperament: :aggressive }
  expect explain(a, b) == "A and B clash:\n- Both would fight for the middle of the tank.\n"
}
