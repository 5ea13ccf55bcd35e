// The limit on the search for additions.
//
// The search pays for each step before it takes it, at cost.stet's prices, and ends at the first
// one that it can't afford. It can't ask how much is left. So it takes the same steps whatever the
// limit is, and a higher limit only lets it get further.

pub type WorkLimit = at_most(Size) | unlimited
pub data OutOfWork {}

internal port Work {
  spend(units: Int) fails OutOfWork

  // Whether there's no need to work out a price. That's never so in the search, even with no limit.
  is_free() readonly -> Bool
}

internal data Budget { left: WorkLimit }

pub Budget is Work {
  fn spend(edit self, units: Int) fails OutOfWork {
    :at_most(left) = @left else return
    if units > left { fail OutOfWork {} }
    @left = :at_most(left - units)
  }

  fn is_free(self) -> Bool { false }
}

// Deriving shares the choice of defaults with the search, but doesn't pay for it.
internal data Free {}

pub Free is Work {
  fn spend(self, _units: Int) fails OutOfWork {}
  fn is_free(self) -> Bool { true }
}
