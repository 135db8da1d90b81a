// A site is one player's patch of ground in one territory.
import ./buildings { Building, Camp }
import ./goods { Pile }
import ./recipes { Change, Shelter, weathered }
import ./ring { Phase, Place }

pub data Site {
  goods: Pile = Pile.empty(),
  shelter: Shelter? = none,
  camp: Camp? = none,
  left: Pile = Pile.empty(),   // The goods as they were when the twilight last moved on.
  changes: List<Change> = [],  // What the weather has done to them since then.
}

pub fn Site.camp_points(self) -> Size { @camp?.points else 0 }

// A site has room for one shelter and one camp, so a new one replaces the old.
pub fn Site.is_improved_by(self, building: Building) -> Bool {
  match building {
    :shelter(shelter) => @shelter != shelter
    :camp(camp) => camp.points > @camp_points()
  }
}

// Returns the site as it is once its territory has entered a phase.
pub fn Site.aged(self, phase: Phase) -> Site {
  claim result.goods == match phase.weather {
    some(weather) => weathered(@goods, weather, @shelter)
    none => @goods
  }

  claim result.left == if phase is :nightfall { @goods } else { @left }
  claim result.shelter == @shelter and result.camp == @camp

  var site = copy self
  if phase is :nightfall {
    site.left = site.goods
    site.changes = []
  }

  if phase.weather is some(weather) {
    site.changes += recipes.changes(site.goods, weather, site.shelter)
    site.goods = weathered(site.goods, weather, site.shelter)
  }

  site
}

// Returns what's known of a site outside the twilight. Its camp counts toward a score that all see.
pub fn Site.in_the_dark(self, is_own: Bool) -> Site {
  if is_own { Site { camp: @camp, shelter: @shelter, left: @left } } else { Site { camp: @camp } }
}

// Outside the twilight, players only know what was left there.
pub fn Site.known_goods(self, phase: Phase) -> Pile {
  if phase.is_twilight { @goods } else { @left }
}

// **A lap.** Whatever is left at the rear is frozen, then thawed, then baked, once each, and is at
// the front six rounds later. Until then, it looks as it did when it was left.
pub fn comes_back_by_the_recipes(left: Site, place: Place, round: u32) -> Bool {
  require place == ring.rear(round)
  claim result

  var site = left
  for later in 1..ring.size - 1 {
    phase = ring.phase(place, round + later)
    site = site.aged(phase)
    if phase.is_twilight or site.known_goods(phase) != left.goods { return false }
  }

  phase = ring.phase(place, round + ring.size - 1)
  frozen = weathered(left.goods, :freeze, left.shelter)
  thawed = weathered(frozen, :thaw, left.shelter)
  phase is :front and site.aged(phase).known_goods(phase) == weathered(thawed, :bake, left.shelter)
}
