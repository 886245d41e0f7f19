#!/bin/sh
# Runs the built program, $PROGRAM, on its simulated guitar and in real time.
set -eu

# An acoustic guitar goes to DADGAD from standard tuning, with two strings sharp.
"$PROGRAM" --scale 25.4 --gauges 53b,42b,32b,24b,16,12 --tuning D2,A2,D3,G3,A3,D4 \
  --min-tension 130 --max-tension 170 --simulate E2,A#2,D3,G#3,B3,E4 > out
cat out
[ "$(grep -c 'in tune$' out)" = 6 ]

# A signal in the middle of a long tuning still gets its report out.
code=0
timeout --preserve-status 2 "$PROGRAM" --scale 25.4 --gauges 53b,42b,32b,24b,16,12 \
  --tuning E2,A2,D3,G3,B3,E4 --min-tension 0 --max-tension 170 --simulate E1,A1,D2,G2,B2,E3 \
  --slack 6,5,4,3,2,1 > out || code=$?
cat out
[ "$code" = 143 ]
[ "$(grep -c 'UNFINISHED$' out)" = 6 ]

# A report that a full disk won't take isn't passed off as a success.
if [ -w /dev/full ]; then
  code=0
  "$PROGRAM" --scale 25.4 --gauges 53b,42b,32b,24b,16,12 --tuning E2,A2,D3,G3,B3,E4 \
    --min-tension 0 --max-tension 170 --simulate E2,A2,D3,G3,B3,E4 > /dev/full || code=$?
  [ "$code" = 4 ]
fi

"$PROGRAM" --help | grep -q usage
