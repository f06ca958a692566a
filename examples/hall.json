{
  "wall": {
    "points": [{"x": -5, "y": 6}, {"x": 5, "y": 6, "bulge": 1.5}],
    "bottom": 0.6,
    "top": 4
  },
  "pillars": [{"x": -1.75, "y": 4.4, "diameter": 0.25}],
  "projectors": [
    {
      "name": "left",
      "position": {"x": -0.6, "y": 1.4, "z": 1.1},
      "aim": {"turn": -27, "tilt": 2, "roll": 2},
      "lumens": 3000,
      "throw_ratio": 1.15,
      "pixels": {"width": 1280, "height": 800},
      "lens_shift": 0.35
    },
    {
      "name": "middle",
      "position": {"x": -2.2, "y": 0.6, "z": 2.6},
      "aim": {"turn": 9, "tilt": -3, "roll": -3},
      "lumens": 4200,
      "throw_ratio": 1.1,
      "pixels": {"width": 1920, "height": 1080}
    },
    {
      "name": "right",
      "position": {"x": 1.4, "y": 1.2, "z": 0.9},
      "aim": {"turn": 14, "tilt": 13, "roll": 4},
      "lumens": 2400,
      "throw_ratio": 1.3,
      "pixels": {"width": 1024, "height": 768}
    }
  ],
  "picture": {"wide": 3, "high": 1},
  "seat": {"x": 0.5, "y": -2, "z": 1.3}
}
