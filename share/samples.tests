// Staircases, boats and readings for tests.
import ./layout { Dimensions, Layout, Level, Survey }
import ./wire { Boat, End, Reading }

pub const usual = Dimensions {
  length_mm: 20_000,
  width_mm: 4_000,
  rise_mm: 3_000,
  depth_mm: 1_500,
  freeboard_mm: 500,
}

pub fn layout_of(chambers: [Dimensions]) -> Layout {
  Layout.new(Survey { chambers: copy chambers })
}

// A staircase of equal chambers, whose gates open at 0, 3000, 6000 and so on.
pub fn even_layout(size: Size) -> Layout { layout_of(List.filled(size, usual)) }

pub const kate = Boat { name: "Kate", heading: :up, length: 17_000, beam: 2_100, draft: 800 }
pub const dave = Boat { name: "Dave", heading: :down, length: 17_000, beam: 2_100, draft: 800 }

// These two just fit abreast in a usual chamber.
pub const ash = Boat { ..kate, name: "Ash", beam: 1_950 }
pub const birch = Boat { ..ash, name: "Birch" }

// The readings of an empty staircase with everything shut. `levels` has the lower pound, each
// chamber, and then the upper pound.
pub fn readings_at(levels: [Level]) -> List<Reading> {
  List.filled_by(levels.size - 2, chamber => Reading {
    level: levels[chamber + 1],
    below: End { gate: :shut, paddle: :shut, beyond: levels[chamber] },
    above: End { gate: :shut, paddle: :shut, beyond: levels[chamber + 2] },
  })
}
