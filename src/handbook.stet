// The numbers that a player needs, served from the same tables that the game uses.
import json { Json }
import server/http { Anyone }
import server/verbs { Verbs }
import ./designs { Design }
import ./dimension
import ./drawing { Feature, Kind, Limits, Side }
import ./game
import ./gauges { Gauge }
import ./overnight
import ./parts

pub fn add_routes(edit router: http.Router<Text>) { router.read("GET /handbook", show) }

data FeatureEntry { feature: Feature, side: Side, nominal: Int, sound: Limits, delivered: Limits }
data PartEntry { kind: Kind, per_day: Int, features: List<FeatureEntry> }
data GaugeEntry { gauge: Gauge, uncertainty: Int, minutes: Int, setup_minutes: Int }
data ReworkEntry { minutes: Int, max_depth: Int, max_overcut: Int, allowance: Int }

data DesignEntry { design: Design, end_play: Limits, clearance: Limits, reward: Int, penalty: Int }

data Handbook is Json {
  days: Int,
  shift_minutes: Int,
  parts: List<PartEntry>,
  gauges: List<GaugeEntry>,
  rework: ReworkEntry,
  designs: List<DesignEntry>,
  storage_cost: Int,
  needless_scrap_penalty: Int,
}

fn show(_: Anyone) -> Handbook {
  Handbook {
    days: game.last_day,
    shift_minutes: game.shift_minutes,
    parts: Kind.all.map(part_entry),
    gauges: Gauge.all.map(gauge_entry),
    rework: ReworkEntry {
      minutes: game.rework_minutes,
      max_depth: dimension.max_depth,
      max_overcut: dimension.max_overcut,
      allowance: dimension.rework_allowance,
    },
    designs: Design.all.map(design_entry),
    storage_cost: overnight.storage_cost,
    needless_scrap_penalty: overnight.needless_scrap_penalty,
  }
}

fn part_entry(kind: Kind) -> PartEntry {
  features = drawing.features_of(kind).map(feature => FeatureEntry {
    feature,
    side: feature.side,
    nominal: feature.nominal,
    sound: feature.sound(),
    delivered: feature.as_delivered(),
  })

  PartEntry { kind, per_day: parts.hinges_per_lot * kind.per_hinge, features }
}

fn gauge_entry(gauge: Gauge) -> GaugeEntry {
  GaugeEntry {
    gauge,
    uncertainty: gauge.uncertainty,
    minutes: gauge.minutes,
    setup_minutes: gauge.setup_minutes,
  }
}

fn design_entry(design: Design) -> DesignEntry {
  DesignEntry {
    design,
    end_play: designs.window(design, :end_play),
    clearance: designs.window(design, :clearance),
    reward: design.reward,
    penalty: design.penalty,
  }
}
