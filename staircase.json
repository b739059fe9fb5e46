{
  "chambers": [
    {"length_mm": 22000, "width_mm": 4400, "rise_mm": 3000, "depth_mm": 1500, "freeboard_mm": 500},
    {"length_mm": 19000, "width_mm": 4400, "rise_mm": 2600, "depth_mm": 1400, "freeboard_mm": 500},
    {"length_mm": 21000, "width_mm": 4600, "rise_mm": 3400, "depth_mm": 1500, "freeboard_mm": 400}
  ]
}
