// Species that several modules' tests share.
import ./species { Species }

// An easygoing fish. Tests change the fields that they're about.
pub fn fish(name: Str) -> Species {
  Species {
    name,
    length_cm: 5,
    temperament: :peaceful,
    diet: :herbivore,
    fins: :short,
    zone: :middle,
    salinity: :fresh,
    min_temp_c: 22,
    max_temp_c: 26,
    min_ph: 6,
    max_ph: 7.5,
    min_dgh: 4,
    max_dgh: 12,
  }
}
