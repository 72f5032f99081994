// Which parts are paired with which.
import json { Json }
import ./designs { Design }
import ./drawing { Feature }
import ./hinge { Hinge, Link }
import ./parts { Part }

// The numbers of a hinge's parts.
pub data Pairing { housing: Int, shaft: Int, left_spacer: Int, right_spacer: Int }
pub Pairing is Json

pub data Assembly { design: Design, pairing: Pairing, shipped_on: Int? = none }

pub fn Assembly.is_shipped(self) -> Bool { @shipped_on is not none }

pub fn Pairing.numbers(self) -> [Int; 4] { [@housing, @shaft, @left_spacer, @right_spacer] }

pub fn Pairing.has(self, part: Int) -> Bool {
  part == @housing or part == @shaft or part == @left_spacer or part == @right_spacer
}

pub fn Pairing.is_four_parts(self) -> Bool {
  @housing != @shaft
    and @housing != @left_spacer
    and @housing != @right_spacer
    and @shaft != @left_spacer
    and @shaft != @right_spacer
    and @left_spacer != @right_spacer
}

pub fn Pairing.shares_a_part_with(self, other: Pairing) -> Bool {
  other.has(@housing) or other.has(@shaft) or other.has(@left_spacer) or other.has(@right_spacer)
}

// `all` is a game's parts, and the pairing has to be one that the game accepts.
pub fn Pairing.hinge(self, all: [Part]) -> Hinge {
  claim is_link(result.span, all, @housing, :span) and is_link(result.bore, all, @housing, :bore)
  claim is_link(result.length, all, @shaft, :length)
  claim is_link(result.diameter, all, @shaft, :diameter)
  claim is_link(result.left, all, @left_spacer, :thickness)
  claim is_link(result.right, all, @right_spacer, :thickness)

  Hinge {
    span: link(all, @housing, :span),
    bore: link(all, @housing, :bore),
    length: link(all, @shaft, :length),
    diameter: link(all, @shaft, :diameter),
    left: link(all, @left_spacer, :thickness),
    right: link(all, @right_spacer, :thickness),
  }
}

fn link(all: [Part], number: Int, feature: Feature) -> Link {
  claim is_link(result, all, number, feature)

  part = all[number - 1]
  at = part.find(feature) else panic("a part's kind is checked before it's paired")
  Link { part: number, dimension: part.dimensions[at] }
}

spec fn is_link(found: Link, all: [Part], number: Int, feature: Feature) -> Bool {
  found.part == number
    and found.dimension.feature == feature
    and 1 <= number <= all.size
    and all[number - 1].dimensions.has(found.dimension)
}
