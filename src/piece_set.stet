// A set of piece numbers that takes only a pointer's memory while it's empty. Each upload has one,
// and few use it, so with a plain Set the books would hold about a sixth fewer uploads.
must not panic

pub type PieceSet { numbers: Box<Set<Size>>? = none }

pub fn PieceSet.new() -> PieceSet {
  claim every number: Size { not result.has(number) }

  PieceSet {}
}

pub fn PieceSet.has(self, number: Size) -> Bool { @numbers is some(set) and set.value.has(number) }

pub fn PieceSet.add(edit self, added: Size) {
  claim every number: Size { @has(number) == ((old self).has(number) or number == added) }

  if edit @numbers is some(set) { set.value.add(added) } else { @numbers = Box.of(Set.of([added])) }
}

pub fn PieceSet.remove(edit self, removed: Size) {
  claim every number: Size {
    @has(number) == ((old self).has(number) and number != removed)
  }

  edit set = @numbers else return
  set.value.swap_remove(removed)
  if set.value.is_empty() { @numbers = none }
}
