{
  "readouts": [
    {
      "name": "range",
      "unit": "km",
      "rounding": "never_overstate",
      "max_error": 3,
      "span": {"min": 0, "max": 800},
      "steps": [
        {"step": 1},
        {"from": 100, "step": 5, "max_error": 8},
        {"from": 300, "step": 10, "max_error": 15}
      ]
    },
    {
      "name": "speed",
      "unit": "km/h",
      "rounding": "never_understate",
      "exact_zero": true,
      "max_error": 2,
      "span": {"min": 0, "max": 300},
      "steps": [{"step": 1}]
    },
    {
      "name": "outside",
      "unit": "°C",
      "rounding": "nearest",
      "max_error": 0.6,
      "span": {"min": -40, "max": 60},
      "steps": [{"step": 0.5}]
    }
  ]
}
