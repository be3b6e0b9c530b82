{
  "seed": 1,
  "max_breaks_percent": 2,
  "rope": { "grams_per_m": 2.5, "unevenness_percent": 6, "sample_m": 20 },
  "lots": [
    {
      "name": "white huacaya",
      "share_percent": 75,
      "microns": 24,
      "lengths_mm": [
        42, 53, 55, 57, 63, 65, 68, 68, 69, 70, 72, 75, 75, 78, 78, 78, 79, 79, 80, 80,
        81, 82, 82, 84, 84, 84, 85, 85, 86, 86, 87, 87, 88, 89, 90, 92, 92, 92, 93, 93,
        93, 93, 94, 94, 97, 97, 97, 98, 99, 99, 100, 100, 100, 101, 101, 101, 102, 102,
        102, 102, 102, 103, 104, 105, 106, 106, 106, 107, 107, 107, 107, 108, 108, 109,
        109, 111, 112, 113, 113, 114, 116, 117, 118, 118, 120, 122, 123, 125, 126, 127,
        127, 128, 130, 131, 132, 135, 136, 138, 141, 147
      ]
    },
    {
      "name": "fawn seconds",
      "share_percent": 25,
      "microns": 29,
      "stretch_percent": 30,
      "lengths_mm": [
        10, 18, 25, 27, 29, 31, 32, 35, 35, 37, 41, 42, 43, 47, 47, 50, 50, 50, 51, 52,
        52, 52, 53, 53, 54, 55, 55, 56, 56, 57, 57, 57, 58, 59, 60, 61, 61, 62, 62, 63,
        63, 66, 67, 69, 70, 72, 72, 73, 73, 74, 75, 75, 76, 77, 89, 91, 92, 94, 97, 122
      ]
    }
  ],
  "passes": [
    {
      "gap_mm": 180, "ratio": 6, "ropes": 4,
      "machine": { "name": "draw frame", "capacity": 8, "min_gap_mm": 90, "max_gap_mm": 220, "max_ratio": 12 }
    },
    {
      "gap_mm": 180, "ratio": 6, "ropes": 3,
      "machine": { "name": "finisher", "capacity": 6, "min_gap_mm": 90, "max_gap_mm": 220, "max_ratio": 12 }
    },
    {
      "gap_mm": 180, "ratio": 8, "ropes": 1,
      "machine": { "name": "spinner", "capacity": 2, "min_gap_mm": 80, "max_gap_mm": 200, "max_ratio": 20 }
    }
  ]
}
