// How likely a hinge is to fit, and what that's worth. This module is given limits, and no sizes.
import ./combinations
import ./counting
import ./designs { Design, Gap }
import ./drawing { Feature, Limits }

pub type Odds = Int where 0 <= it <= 100

// All that a player knows of a hinge's six sizes.
pub data HingeLimits {
  span: Limits,
  bore: Limits,
  length: Limits,
  diameter: Limits,
  left: Limits,
  right: Limits,
}

pub table Place | feature: Feature | gap: Gap {
  span          | :span            | :end_play
  bore          | :bore            | :clearance
  length        | :length          | :end_play
  diameter      | :diameter        | :clearance
  left          | :thickness       | :end_play
  right         | :thickness       | :end_play
}

pub fn HingeLimits.at(self, place: Place) -> Limits {
  match place {
    :span => @span
    :bore => @bore
    :length => @length
    :diameter => @diameter
    :left => @left
    :right => @right
  }
}

pub fn HingeLimits.replacing(self, place: Place, limits: Limits) -> HingeLimits {
  match place {
    :span => HingeLimits { ..self, span: limits }
    :bore => HingeLimits { ..self, bore: limits }
    :length => HingeLimits { ..self, length: limits }
    :diameter => HingeLimits { ..self, diameter: limits }
    :left => HingeLimits { ..self, left: limits }
    :right => HingeLimits { ..self, right: limits }
  }
}

// How many combinations of sizes fit, and how many there are.
pub data Share { fits: Int, all: Int }

pub fn Share.is_less_than(self, other: Share) -> Bool { @fits * other.all < other.fits * @all }

pub fn HingeLimits.share(self, design: Design, gap: Gap) -> Share {
  window = designs.window(design, gap)
  match gap {
    :end_play => Share {
      fits: counting.end_play_fits(@span, @length, @left, @right, window),
      all: counting.pairs(@span, @length) * counting.pairs(@left, @right),
    }
    :clearance => Share {
      fits: counting.clearance_fits(@bore, @diameter, window),
      all: counting.pairs(@bore, @diameter),
    }
  }
}

// The two gaps have no size in common, so their counts multiply.
pub fn HingeLimits.odds(self, design: Design) -> Odds {
  claim result == combinations.odds(self, design)

  (end_play, clearance) = (@share(design, :end_play), @share(design, :clearance))
  both = Share { fits: end_play.fits * clearance.fits, all: end_play.all * clearance.all }
  prove both.fits == combinations.fitting(self, design) by {
    combinations.count_of_all(self, design)
  }

  both.odds()
}

pub fn Share.odds(self) -> Odds {
  if @fits == 0 { 0 } else { max(100 * @fits / @all, 1) }
}

// A design for some pairing, and its odds of a fit.
pub data Choice { design: Design, odds: Odds }

pub fn HingeLimits.choice(self, design: Design) -> Choice {
  claim result.design == design and result.odds == combinations.odds(self, design)

  Choice { design, odds: @odds(design) }
}

pub fn Choice.worth(self) -> Int {
  claim result == combinations.worth(@design, @odds)

  (@odds * @design.reward - (100 - @odds) * @design.penalty).floor_div(100)
}

pub fn Choice.is_worth_making(self, min_odds: Odds) -> Bool { @worth() > 0 and @odds >= min_odds }

// The best choice has the greatest rank. Designs are listed from the loosest to the tightest.
pub fn Choice.rank(self) -> (Int, Int, Int) { (@worth(), @odds, -Int(@design)) }

pub fn HingeLimits.best_choice(self) -> Choice {
  Design.all.map(design => @choice(design)).max_by(it => it.rank()) else panic("there are designs")
}
