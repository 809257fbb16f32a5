#!/bin/sh
# Runs the built program, $PROGRAM, on the examples. It starts in an empty folder.
set -eu
cp -R "$(dirname "$0")/../examples" .

# README.md's examples are real: it has each of these files as an indented block.
readme=$(cat "$(dirname "$0")/../README.md")
need_in_readme() {
  case "$readme" in
    *"$(sed 's/^./    &/' "$1")"*) [ -s "$1" ] ;;
    *) echo "README.md doesn't show this:"; cat "$1"; exit 1 ;;
  esac
}

need_in_readme examples/range.json
need_in_readme examples/city.csv
"$PROGRAM" examples/range.json examples/city.csv > report
need_in_readme report

"$PROGRAM" examples/rules.json examples/commute.csv examples/motorway.csv > report
grep -qxF 'range (never overstates): use hysteresis 1.5 km' report
grep -qxF 'speed (never understates): use hysteresis 0.71 km/h' report
grep -qxF 'outside (rounds to nearest): use hysteresis 0.19 °C' report
grep -qxF '    21    99.9        99 km  holds through 16 plain changes' report

# What's safe comes from the examples' spans.
"$PROGRAM" --safe examples/rules.json examples/commute.csv examples/motorway.csv > report
grep -qxF 'range (never overstates): use hysteresis 1.5 km' report
grep -qxF '  Safe for sources from 0 to 800: up to 2.' report
grep -qxF '  Safe for sources from 0 to 300: up to 1.' report
grep -qxF '  Safe for sources from -40 to 60: up to 0.35.' report
sed '/^$/q' report > first_summary
need_in_readme first_summary

# It doesn't take long for the widest span, with a thousand of the finest steps.
awk 'BEGIN {
  printf "{\"readouts\": [{\"name\": \"range\", \"rounding\": \"never_overstate\", \"max_error\": 1,"
  printf " \"span\": {\"min\": -1e9, \"max\": 1e9}, \"steps\": [{\"step\": 0.000001}"
  for (n = 1; n < 1000; n++) printf ", {\"from\": %d, \"step\": 0.000001}", n * 1000000
  print "]}]}"
}' > wide.json
timeout 20 "$PROGRAM" --safe wide.json examples/commute.csv > report
grep -qxF '  Safe for sources from -1000000000 to 1000000000: up to 0.999999.' report

# A report that can't be written isn't a success.
if [ -c /dev/full ]; then
  code=0
  "$PROGRAM" examples/rules.json examples/commute.csv > /dev/full 2> error || code=$?
  [ "$code" = 3 ] || { echo "expected exit code 3, but got $code: $(cat error)"; exit 1; }
fi

# --csv writes to a named pipe, and to a standard stream even if that's a file with something in it.
heading=readout,trace,time,source,plain,shown
mkfifo pipe
timeout 60 cat pipe > piped &
"$PROGRAM" examples/rules.json examples/commute.csv --csv pipe > report
wait $!
[ "$(head -n 1 piped)" = "$heading" ]

for stream in /dev/stdout /dev/stderr /dev/fd/1 /dev/fd/2; do
  echo earlier > log
  "$PROGRAM" examples/rules.json examples/commute.csv --csv "$stream" >> log 2>&1
  [ "$(head -n 2 log)" = "$(printf 'earlier\n%s' "$heading")" ]
done

# Under its own name, that file is kept like any other.
code=0
"$PROGRAM" examples/rules.json examples/commute.csv --csv log >> log 2> error || code=$?
[ "$code" = 2 ]
[ "$(head -n 1 log)" = earlier ]
