{
  "outline": [[0, 0], [6600, 0], [6600, 1800], [0, 1800]],
  "aisles": [{"rectangle": [[3200, 0], [4400, 1800]]}],
  "exits": [{"line": [[3400, 1800], [4200, 1800]]}],
  "wheelchair_spaces": [{"rectangle": [[2300, 0], [3200, 900]]}],
  "pillars": [{"circle": {"at": [6000, 1500], "diameter": 400}}],
  "clearances": {
    "legroom": 400, "wall": 0, "pillar": 100, "obstacle": 0, "exit": 200, "wheelchair_space": 0
  },
  "pew": {"seat_width": 500, "depth": 500, "end_width": 50, "max_span": 900},
  "row_spacing": {"min": 900, "max": 1000},
  "sections": {"max_length": 1999}
}
