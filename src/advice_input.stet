// Gives advice.stet what it may know of a game, which is the limits of the loose parts.
import ./advice { Housing, LooseParts, Shaft, Spacer }
import ./assembly { Pairing }
import ./drawing { Feature, Kind, Limits }
import ./game { Game }
import ./parts
import ./rulebook

pub fn loose_parts(game: Game) -> LooseParts {
  claim advice.are_in_order(result.spacers)
  claim every pairing: Pairing {
    if result.can_make(pairing) { rulebook.refusal_of_pair(game, pairing) is none }
  }

  claim result.housings.map(it => it.number) == rulebook.loose(game, :housing)
  claim result.shafts.map(it => it.number) == rulebook.loose(game, :shaft)
  claim result.spacers.map(it => it.number) == rulebook.loose(game, :spacer)
  claim every it in result.housings {
    it.span == parts.limits_of(game.parts, it.number, :span)
      and it.bore == parts.limits_of(game.parts, it.number, :bore)
  }

  claim every it in result.shafts {
    it.length == parts.limits_of(game.parts, it.number, :length)
      and it.diameter == parts.limits_of(game.parts, it.number, :diameter)
  }

  claim every it in result.spacers {
    it.thickness == parts.limits_of(game.parts, it.number, :thickness)
  }

  LooseParts {
    housings: loose_numbers(game, :housing).map(number => Housing {
      number,
      span: limits(game, number, :span),
      bore: limits(game, number, :bore),
    }),
    shafts: loose_numbers(game, :shaft).map(number => Shaft {
      number,
      length: limits(game, number, :length),
      diameter: limits(game, number, :diameter),
    }),
    spacers: loose_numbers(game, :spacer)
      .map(number => Spacer { number, thickness: limits(game, number, :thickness) }),
  }
}

fn loose_numbers(game: Game, kind: Kind) -> List<Int> {
  claim result == rulebook.loose(game, kind)

  game.part_numbers()
    .filter(number => game.parts[number - 1].kind == kind and game.is_loose(number))
}

fn limits(game: Game, number: Int, feature: Feature) -> Limits {
  claim result == parts.limits_of(game.parts, number, feature)

  game.parts[number - 1].dimension(feature).limits
}
