#!/bin/sh
# Runs the built program, $PROGRAM, on a long chain of vessels. It starts in an empty folder.
set -eu

# Prints a plant whose steam supply is at $1 °C. It has $2 vessels, or else eight.
plant() {
  vessels='{"name": "V1", "area_m2": 120}'
  for number in $(seq 2 "${2:-8}"); do
    vessels="$vessels, {\"name\": \"V$number\", \"area_m2\": 100}"
  done

  cat <<END
{
  "feed": {"rate_kg_h": 10000, "brix": 10, "temperature_c": 60},
  "target_brix": 50, "steam_supply_c": $1, "condenser_c": 45, "vessels": [$vessels],
  "sauce": {
    "scorching_c": 150,
    "boiling_point_rise_c": {"rows": [{"brix": 0, "values": [0]}, {"brix": 50, "values": [5]}]},
    "heat_transfer_w_m2_k": {"rows": [{"brix": 0, "values": [2500]}, {"brix": 50, "values": [900]}]}
  }
}
END
}

plant 150 > hot.json
"$PROGRAM" hot.json --top 50000 > out 2> errors
test ! -s errors
grep -qF 'Tried 40,320 orders: 40,320 usable.' out
grep -E '^ *[0-9]+  V' out > ranking
test "$(wc -l < ranking)" -eq 40320
awk '{ print $17 }' ranking | LC_ALL=C sort -c -n

code=0
plant 52 | "$PROGRAM" - > out || code=$?
test "$code" -eq 1
grep -qF 'Boiling point rises use up the available temperature difference of 7.0' out
if grep -F 'kg/h' out; then exit 1; fi

# A report that can't be written in full isn't passed off as a success.
if [ -w /dev/full ]; then
  code=0
  "$PROGRAM" hot.json > /dev/full 2> errors || code=$?
  test "$code" -eq 3
  grep -qF 'the output is incomplete' errors
fi

# Ten vessels get a warning before the long wait. The run is stopped once it has given that.
plant 150 10 > long.json
mkfifo warnings
"$PROGRAM" long.json > out 2> warnings &
run=$!
read -r warning < warnings
kill "$run"
wait "$run" 2> /dev/null || true
echo "$warning" | grep -qF 'trying every order of 10 vessels'
test ! -s out

# With --capacity, the warning comes from eight vessels on.
plant 150 7 | "$PROGRAM" - --capacity > out 2> errors
test ! -s errors
"$PROGRAM" hot.json --capacity --brief --top 50000 > out 2> errors
grep -qF 'trying every order of 8 vessels' errors
grep -qF 'Tried 40,320 orders: 40,320 usable at some feed rate.' out
grep -E '^ *[0-9]+  V' out > ranking
test "$(wc -l < ranking)" -eq 40320
awk '{ print $17, $19 }' ranking | LC_ALL=C sort -c -s -k1,1nr -k2,2n

# The ordinary report has an order to offer at the highest most feed, and none one step faster.
most=$(awk 'NR == 1 { print $17 + 0 }' ranking)
sed "s/10000/$most/" hot.json | "$PROGRAM" - > out
code=0
sed "s/10000/$((most + 1))/" hot.json | "$PROGRAM" - > out || code=$?
test "$code" -eq 1

# A margin leaves every order's rank and most feed alone, and is taken off in full.
plant 150 7 > seven.json
"$PROGRAM" seven.json --capacity --brief --top 5040 | grep -E '^ *[0-9]+  V' > without
"$PROGRAM" seven.json --capacity --margin 10 --top 5040 | grep -E '^ *[0-9]+  V' > with
test "$(wc -l < with)" -eq 5040
test "$(tr -s ' ' < with | sed 's/^ //' | cut -d ' ' -f 1-15)" \
  = "$(tr -s ' ' < without | sed 's/^ //' | cut -d ' ' -f 1-15)"
awk '$16 != int($15 * 9 / 10) { exit 1 }' with
