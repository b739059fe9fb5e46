import ./samples { even_layout, layout_of, usual }

test "each chamber starts where the one below ends" {
  staircase = layout_of([usual, Dimensions { ..usual, rise_mm: 2_000, depth_mm: 1_200 }])
  expect staircase.chambers.map(c => (c.bed, c.low, c.high, c.wall))
    == [(-1_500, 0, 3_000, 3_500), (1_800, 3_000, 5_000, 5_500)]
}

test "the largest boat is set by the tightest chamber in each dimension" {
  staircase = layout_of([
    Dimensions { ..usual, length_mm: 18_000 },
    Dimensions { ..usual, width_mm: 2_200 },
    Dimensions { ..usual, depth_mm: 1_000 },
  ])

  expect staircase.largest_hull() == Hull { length: 18_000, beam: 2_200, draft: 880 }
}

test "each gate has one operator, which is beside it" {
  staircase = even_layout(2)
  expect [0, 1, 2].map(gate => staircase.operator(gate)) == [0, 1, 1]
  expect [0, 1, 2].map(gate => staircase.beside(gate)) == [[0], [0, 1], [1]]
}

test "the tallest staircase has levels that fit" {
  tallest = Dimensions { ..usual, rise_mm: 50_000, depth_mm: 50_000, freeboard_mm: 50_000 }
  staircase = layout_of(List.filled(100, tallest))
  expect staircase.chambers[0].bed == -50_000 and staircase.chambers[99].wall == 5_050_000
}
