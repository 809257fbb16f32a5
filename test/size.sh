#!/bin/sh
# Tunes three readouts on a long noisy drive, and checks every saved sample against the rules with
# awk, which shares no code with the program. Set ROWS to try another length.
set -eu
rows=${ROWS:-100000}

awk -v rows="$rows" 'BEGIN {
  print "time,range,speed,outside"
  for (n = 0; n < rows; n++) {
    parked = n % 5000 >= 4500
    printf "%.1f,%.2f,%.2f,%.2f\n", n / 10, 400 - 390 * n / rows + rand(),
      parked ? 0 : 70 + 60 * sin(n / 3000) + rand(), 8 * sin(n / 9000) + rand() / 4
  }
}' > drive.csv

rules="$(dirname "$0")/../examples/rules.json"
start=$(date +%s)
"$PROGRAM" "$rules" drive.csv --csv timeline.csv > report
echo "$rows rows of three readouts took $(( $(date +%s) - start )) s"

# With --safe, every amount up to the safe one passes on this drive, and one of them is advised.
"$PROGRAM" --safe --trials "$rules" drive.csv > safe_report
awk '
  /^  Safe for sources/ { safe[++summaries] = $NF + 0 }
  /^Trials of/ { readout++ }
  /rejected:|not safe$/ && $1 <= safe[readout] { print "called safe: " $0; broken = 1 }
  /steadiest safe$/ && $1 <= safe[readout] { advised++ }
  END { exit broken || advised != 3 }
' safe_report

# All amounts are compared in whole hundredths.
awk -F, -v rows="$rows" '
  function hundredths(x) { return int(x * 100 + (x < 0 ? -0.5 : 0.5)) }
  function need(holds, rule) { if (!holds) { print rule ": " $0; broken = 1; exit 1 } }
  NR == 1 { next }
  { source = hundredths($4); shown = hundredths($6); error = shown - source }
  { need($6 != "", "nothing is shown") }
  $1 == "range" {
    need(error <= 0, "overstated")
    need(shown % (shown < 10000 ? 100 : shown < 30000 ? 500 : 1000) == 0, "off the grid")
    need(-error <= (source < 10000 ? 300 : source < 30000 ? 800 : 1500), "over the limit")
  }
  $1 == "speed" {
    need(error >= 0, "understated")
    need(source != 0 || shown == 0, "a parked car shows a speed")
    need(shown % 100 == 0, "off the grid")
    need(error <= 200, "over the limit")
  }
  $1 == "outside" {
    need(shown % 50 == 0, "off the grid")
    need(-60 <= error && error <= 60, "over the limit")
  }
  END { if (!broken) need(NR == 3 * rows + 1, "samples are missing") }
' timeline.csv

# A replay in awk gives the same digits: for an exact zero, for a gauge that never understates and
# stops at 15 while the car is slower or parked, and for one that the drive leaves at both ends.
cat > ends.json <<'END'
{"readouts": [{
  "name": "speed", "rounding": "never_understate", "exact_zero": true, "max_error": 6,
  "steps": [{"step": 1}]
}, {
  "name": "dial", "column": "speed", "rounding": "never_understate", "max_error": 15,
  "steps": [{"step": 1}], "min_shown": 15
}, {
  "name": "outside", "rounding": "nearest", "max_error": 2,
  "steps": [{"step": 0.5}], "min_shown": -7, "max_shown": 7
}]}
END
"$PROGRAM" ends.json drive.csv --csv timeline.csv > report
advice() { sed -n "s/^$1 (.*): use hysteresis //p" report; }
awk -F, -v rows="$rows" \
  -v speed="$(advice speed)" -v dial="$(advice dial)" -v outside="$(advice outside)" '
  function millionths(x) { return int(x * 1e6 + (x < 0 ? -0.5 : 0.5)) }
  function min(a, b) { return a < b ? a : b }
  function max(a, b) { return a > b ? a : b }
  function round(x, way) {
    if (way == "up") return (int(x / 1e6) + (x % 1e6 > 0)) * 1e6
    return int(x / 5e5 + (x < 0 ? -0.5 : 0.5)) * 5e5
  }
  function move(way, h) {
    if ($1 != readout) return round(source, way)
    if (source > shown) return max(shown, round(source - (way == "up" ? 0 : h), way))
    return min(shown, round(source + h, way))
  }
  NR == 1 { next }
  { source = millionths($4) }
  $1 == "speed" { shown = source == 0 ? 0 : move("up", millionths(speed)) }
  $1 == "dial" {
    shown = move("up", millionths(dial))
    if (shown < 15e6) { shown = 15e6; stops++ }
  }
  $1 == "outside" {
    if (source >= 7e6) shown = 7e6
    else if (source <= -7e6) shown = -7e6
    else shown = max(-7e6, min(move("nearest", millionths(outside)), 7e6))
  }
  { readout = $1 }
  millionths($6) != shown { print "the replay gives " shown / 1e6 ": " $0; broken = 1; exit }
  END {
    if (!broken && !stops) { print "the drive never stops the dial"; broken = 1 }
    exit broken || NR != 3 * rows + 1
  }
' timeline.csv
