// Laws about several calls. This file is only here for its proofs, and users can't import it.
import ./tree { LeafId }
import ./trend { Trend }

pub data Miss { leaf: LeafId, slot: Size, is_near_last: Bool }

// However many strays there are, and wherever they land, they never move the remembered leaf if
// each one follows a hit.
pub fn alternate_hits_and_strays(edit trend: Trend, arrivals: [(Size, Miss)]) {
  claim trend.leaf == (old trend).leaf

  for (slot, stray) in arrivals {
    trend.hit(slot)
    trend.miss(stray.leaf, stray.slot, stray.is_near_last)
  }
}

// After a hit, misses that land together move the remembered leaf as soon as there are as many as
// the patience, and no sooner.
pub fn miss_together(edit trend: Trend, slot: Size, misses: [Miss]) {
  require misses.size <= trend.patience
  require every at in 1..misses.size { misses[at].is_near_last }

  claim if misses.size == (old trend).patience {
    trend.leaf == misses[misses.size - 1].leaf
  } else {
    trend.leaf == (old trend).leaf
  }

  trend.hit(slot)
  for at, miss in misses {
    invariant trend.patience == (old trend).patience
    invariant if at == trend.patience {
      trend.leaf == misses[at - 1].leaf
    } else {
      trend.leaf == (old trend).leaf and trend.streak == at
    }

    trend.miss(miss.leaf, miss.slot, miss.is_near_last)
  }
}
