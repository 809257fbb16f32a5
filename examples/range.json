{"readouts": [{
  "name": "range", "unit": "km", "rounding": "never_overstate", "max_error": 1.5,
  "steps": [{"step": 1}, {"from": 100, "step": 5, "max_error": 6}]
}]}
