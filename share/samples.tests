// Staircases for tests.
import ./layout { Dimensions, Layout, Survey }

pub const usual = Dimensions {
  length_mm: 20_000,
  width_mm: 4_000,
  rise_mm: 3_000,
  depth_mm: 1_500,
  freeboard_mm: 500,
}

pub fn layout_of(chambers: [Dimensions]) -> Layout {
  Layout.new(Survey { chambers: copy chambers })
}

// A staircase of equal chambers, whose gates open at 0, 3000, 6000 and so on.
pub fn even_layout(size: Size) -> Layout { layout_of(List.filled(size, usual)) }
