// What the drawings ask of each kind of part. All sizes are in whole micrometers.
import json { Json }

// The whole numbers from `low` to `high`, including both.
pub data Limits { low: Int, high: Int } where low <= high
pub Limits is Json

pub fn Limits.has(self, size: Int) -> Bool { @low <= size <= @high }
pub fn Limits.count(self) -> Int { @high - @low + 1 }

pub fn Limits.contains(self, other: Limits) -> Bool { @low <= other.low and other.high <= @high }
pub fn Limits.overlaps(self, other: Limits) -> Bool { @low <= other.high and other.low <= @high }

pub fn Limits.shared_with(self, other: Limits) -> Limits? {
  if not @overlaps(other) { return none }
  Limits { low: max(@low, other.low), high: min(@high, other.high) }
}

// An inside size grows when material is removed, and an outside size shrinks.
pub type Side = inside | outside

// A part is sound within `tolerance` of nominal. The supplier does worse: a day's lot is off by up
// to `drift`, and each part in it by up to `scatter` more.
pub table Feature | side: Side | nominal: Int | tolerance: Int | drift: Int | scatter: Int {
  span            | :inside    | 40_000       | 24             | 12         | 28
  bore            | :inside    | 8_032        | 12             | 6          | 14
  length          | :outside   | 35_940       | 24             | 12         | 28
  diameter        | :outside   | 8_000        | 12             | 6          | 14
  thickness       | :outside   | 2_000        | 15             | 7          | 18
}

pub Feature is Json

pub fn Feature.around_nominal(self, margin: Size) -> Limits {
  Limits { low: @nominal - margin, high: @nominal + margin }
}

pub fn Feature.sound(self) -> Limits { @around_nominal(@tolerance) }

// What's known of a part that nobody has measured.
pub fn Feature.as_delivered(self) -> Limits { @around_nominal(@drift + @scatter) }

pub table Kind | per_hinge: Int {
  housing      | 1
  shaft        | 1
  spacer       | 2
}

pub Kind is Json

pub table features_of(kind: Kind) -> List<Feature> {
  :housing => [:span, :bore]
  :shaft   => [:length, :diameter]
  :spacer  => [:thickness]
}
