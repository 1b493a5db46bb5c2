{
  "outline": [[2500, 0], [9500, 0], [12000, 5000], [12000, 11000], [0, 11000], [0, 5000]],
  "aisles": [
    {"rectangle": [[5250, 1500], [6750, 11000]]},
    {"rectangle": [[0, 9800], [12000, 11000]]}
  ],
  "exits": [
    {"line": [[5400, 11000], [6600, 11000]]},
    {"line": [[12000, 9900], [12000, 10800]]}
  ],
  "wheelchair_spaces": [
    {"rectangle": [[4350, 1500], [5250, 2900]]},
    {"rectangle": [[6750, 8400], [7650, 9800]]}
  ],
  "pillars": [
    {"circle": {"at": [2000, 6500], "diameter": 600}},
    {"circle": {"at": [10000, 6500], "diameter": 600}}
  ],
  "obstacles": [
    {"polygon": [[2500, 0], [9500, 0], [8500, 1500], [3500, 1500]]}
  ],
  "clearances": {
    "legroom": 400, "wall": 100, "pillar": 100, "obstacle": 600, "exit": 1200, "wheelchair_space": 0
  },
  "pew": {"seat_width": 500, "depth": 500, "end_width": 45, "max_span": 1200},
  "row_spacing": {"min": 900, "max": 1000},
  "sections": {"max_length": 2400}
}
