// Lemmas about niches and shoals, for this module's proofs and others'.
part of niche

proof fn traits_tell_the_rest(a: Species, b: Species) {
  claim Niche.of(b.profile()).shuns_any_of(Niche.of(a.profile()))
    == (a.salinity != b.salinity
      or are_rivals(a, b)
      or does_harm(a, :bullies, b)
      or does_harm(b, :bullies, a)
      or does_harm(a, :nips_fins, b)
      or does_harm(b, :nips_fins, a))
}

pub proof fn vacant_fits_all() {
  claim every own: Niche { own.fits(vacant) and vacant.fits(own) }
}

pub proof fn real_niches_are_mutual(a: Niche, b: Niche) {
  require a.is_real(), b.is_real()

  claim a.shuns_any_of(b) == b.shuns_any_of(a) and a.fits(b) == b.fits(a)
  claim if (a.rivalry() & b.rivalry()) != 0 { a.shuns_any_of(b) }
}

pub proof fn real_niche_fits_itself(own: Niche) {
  require own.is_real()

  claim own.overlaps(own) and own.fits(own) == (own.rivalry() == 0)
  claim own.rivalry() == 0 or rivalries.has(own.rivalry())
}

pub proof fn Niche.joins_next(self, niches: [Niche], members: [u32], at: Int) {
  require 0 <= at < members.size, members[at] < niches.size, @is_joint_of(niches, members[..at])
  claim @joined(niches[members[at]]).is_joint_of(niches, members[..at + 1])
}

pub proof fn Niche.joint_fits_all(self, niches: [Niche], members: [u32], other: Niche) {
  require @is_joint_of(niches, members)

  claim every member in members { member < niches.size }
  claim other.overlaps(self) == every member in members { other.overlaps(niches[member]) }
  claim other.shuns_any_of(self) == any member in members { other.shuns_any_of(niches[member]) }
  claim other.fits(self) == every member in members { other.fits(niches[member]) }
}

proof fn shoal_is_counted(niches: [Niche], start: Int, niche: Niche, mask: u32) {
  require 0 <= start < niches.size
  require every k in 0..shoal_size {
    has_bit32(mask, k) == (niches.get(start + k) is some(own) and own.fits(niche))
  }

  claim niches[..min(start + shoal_size, niches.size)].count(own => own.fits(niche))
    == niches[..start].count(own => own.fits(niche)) + mask.count_ones()

  bits.ones_are_counted(mask)
  prove every end in 0..=shoal_size {
    niches[..min(start + end, niches.size)].count(own => own.fits(niche))
      == niches[..start].count(own => own.fits(niche))
        + range_list(0, end).count(k => has_bit32(mask, k))
  }
}

proof fn misfits_add_nothing(niches: [Niche], start: Int, end: Int, niche: Niche) {
  require 0 <= start <= end <= niches.size, every at in start..end { not niches[at].fits(niche) }
  claim niches[..end].filter(own => own.fits(niche))
    == niches[..start].filter(own => own.fits(niche))
}
