// The shape of the staircase. Lengths are in millimeters, and levels are heights above the lower
// pound, which is the canal at the foot of the staircase.
//
// Chambers are numbered from 0 at the bottom. Chamber c lies between gate c and gate c + 1, and
// each gate has a paddle beside it with the same number.
import json { Json }

pub const max_chambers = 100

// The water that's always left under a boat, and the wall that's always left above the water.
pub const keel_clearance = 100
pub const wall_clearance = 50

// How far past its usual high or low level a chamber may be taken, to bring it level with the next.
pub const level_slack = 20

pub type Level = Int where -10_000_000 <= it <= 10_000_000
pub type Length = Int where 1 <= it <= 1_000_000
pub type Width = Int where 1 <= it <= 100_000
pub type Rise = Int where 100 <= it <= 50_000
pub type Depth = Int where 200 <= it <= 50_000
pub type Freeboard = Int where 100 <= it <= 50_000

// One chamber, as the user describes it.
pub data Dimensions is Json {
  length_mm: Length,
  width_mm: Width,
  rise_mm: Rise,            // from its low level to its high level
  depth_mm: Depth,          // from its bed to its low level
  freeboard_mm: Freeboard,  // from its high level to the top of its wall
}

pub data Survey is Json { chambers: List<Dimensions> }
  where 1 <= chambers.size <= max_chambers, "must have 1 to 100 chambers"

// A chamber's high level is the low level of the one above, and the gate between opens there.
pub data Chamber { length: Length, width: Width, bed: Level, low: Level, high: Level, wall: Level }

pub fn Chamber.area(self) -> Int { @length * @width }

pub type Layout { pub readonly chambers: List<Chamber> } where 1 <= chambers.size <= max_chambers

pub fn Layout.new(survey: Survey) -> Layout {
  claim result.chambers.size == survey.chambers.size
  claim every at, chamber in result.chambers {
    has_dimensions(chamber, survey.chambers[at])
      and chamber.low == if at == 0 { 0 } else { result.chambers[at - 1].high }
  }

  var chambers = List<Chamber>(), low = 0
  for given in survey.chambers {
    high = low + given.rise_mm
    chambers.push(Chamber {
      length: given.length_mm,
      width: given.width_mm,
      bed: low - given.depth_mm,
      low,
      high,
      wall: high + given.freeboard_mm,
    })

    low = high
  }

  Layout { chambers }
}

spec fn has_dimensions(chamber: Chamber, given: Dimensions) -> Bool {
  chamber.length == given.length_mm
    and chamber.width == given.width_mm
    and chamber.low - chamber.bed == given.depth_mm
    and chamber.high - chamber.low == given.rise_mm
    and chamber.wall - chamber.high == given.freeboard_mm
}

// The number of chambers, which is also the number of the top gate.
pub fn Layout.size(self) -> Int { @chambers.size }

// The chamber whose controller works a gate and its paddle. Each works its lower gate, and the top
// one works both of its own.
pub fn Layout.operator(self, gate: Int) -> Int { min(gate, @size() - 1) }

// The chambers on either side of a gate. The gates at the ends have only one.
pub fn Layout.beside(self, gate: Int) -> List<Int> {
  if gate == 0 { [0] } else if gate == @size() { [gate - 1] } else { [gate - 1, gate] }
}

pub data Hull { length: Int, beam: Int, draft: Int }

// The largest boat that fits every chamber, and floats in it at the lowest level that it's taken
// to.
pub fn Layout.largest_hull(self) -> Hull {
  claim every chamber in @chambers {
    result.length <= chamber.length
      and result.beam <= chamber.width
      and result.draft + 120 <= chamber.low - chamber.bed
  }

  // No larger boat would fit.
  claim @chambers.any(chamber => result.length == chamber.length)
  claim @chambers.any(chamber => result.beam == chamber.width)
  claim @chambers.any(chamber => result.draft + 120 == chamber.low - chamber.bed)

  var hull = Hull { length: Int.max_value(), beam: Int.max_value(), draft: Int.max_value() }
  for at, chamber in @chambers {
    invariant if at == 0 {
      hull.length == hull.beam == hull.draft == Int.max_value()
    } else {
      @chambers.any(other => hull.length == other.length)
        and @chambers.any(other => hull.beam == other.width)
        and @chambers.any(other => hull.draft + 120 == other.low - other.bed)
    }

    hull.length = min(hull.length, chamber.length)
    hull.beam = min(hull.beam, chamber.width)
    hull.draft = min(hull.draft, chamber.low - level_slack - keel_clearance - chamber.bed)
  }

  hull
}
