#!/bin/sh
# Tests the output and exit codes of the built program, $PROGRAM. It runs in an empty folder.
set -eu
export LC_ALL=C

# Runs a command, saves what it prints in the files out and err, and checks its exit code.
expect_exit() {
  expected_code=$1
  shift
  code=0
  "$@" > out 2> err || code=$?
  if [ "$code" != "$expected_code" ]; then
    echo "$*: expected exit code $expected_code, but got $code: $(cat err)"
    exit 1
  fi
}

expect_text() {
  grep -qF -- "$2" "$1" || { echo "expected '$2' in $1, but got: $(cat "$1")"; exit 1; }
}

cat > tank <<'END'
syringe 10 mL marked every 0.5 mL
ceiling N 120 ppm
bottle Grow
  N 50 ppm at 1 tsp/gal
mix
  2 tsp/gal Grow
water 40 L
END

# 2 tsp/gal in 40 L is 104.17 mL.
expect_exit 0 "$PROGRAM" tank
expect_text out 'Grow  208 marks  (10 full syringes and 8 marks)'

# Grow can only be weighed once it has a density. 104 mL at 1.13 g/mL is 117.52 g.
expect_exit 0 "$PROGRAM" tank --weigh
expect_text out 'Grow  208 marks  no density  (10 full syringes and 8 marks)'
awk '{ print } $0 == "bottle Grow" { print "  density 1.13 g/mL" }' tank > dense
expect_exit 0 "$PROGRAM" dense --weigh
expect_text out 'Grow  208 marks  117.5 g  (10 full syringes and 8 marks)'

# Once that's logged, the tank needs no more.
grep '^dose ' out >> tank
expect_exit 0 "$PROGRAM" - < tank
expect_text out 'No dose'

# There's room for 818.88 mg more, and a mark has 19.2 mg.
expect_exit 0 "$PROGRAM" tank --for '10 gal'
expect_text out 'The N ceiling cuts it down'
expect_text out 'dose 21 mL Grow'

# Ten years of daily partial drains. The tank is never emptied, so its fractions keep growing.
awk 'BEGIN {
  mg = 104 * 38.4
  for (day = 0; day < 3650; day++) {
    drained = 1 + day % 89 / 100
    printf "dose 5 mL Grow\nevaporate to 39.7 L\ndrain %.2f L\nwater to 40 L\n", drained
    mg = (mg + 5 * 38.4) * (1 - drained / 39.7)
  }
  printf " %.2f ", mg / 40 > "expected"
}' >> tank
expect_exit 0 "$PROGRAM" tank
expect_text out "$(cat expected)"

# The most marks that a tank can have, after that log. This ceiling makes every one of them fail.
expect_exit 2 "$PROGRAM" tank --change
expect_text err 'tank 40 L marked every 1 L'
echo 'tank 40 L marked every 40 mL' >> tank
sed 's/N 120 ppm/N 90 ppm/' tank > tight
expect_exit 0 "$PROGRAM" tight --change
expect_text out 'No plan: the N ceiling would cut the dose even in fresh water.'

# However much water is asked for, the dose that fits and the lack of a plan are found at once.
vast=$(awk 'BEGIN { while (n++ < 4000) printf "9" }')L
sed '/^dose /,$d' tank > plain
echo 'tank 40 L marked every 40 mL' >> plain
expect_exit 0 "$PROGRAM" plain --for "$vast"
expect_text out 'dose 125 mL Grow'
expect_exit 0 "$PROGRAM" plain --change --for "$vast"
expect_text out 'No plan: the N ceiling'

# An overdose, and the way out of it.
echo 'dose 1 L Grow' >> tank
expect_exit 0 "$PROGRAM" tank --change
expect_text out OVER
after=$(awk '$1 == "N" { print $3 }' out)
sed '1,/add this to the log/d' out >> tank
expect_exit 0 "$PROGRAM" tank --change
expect_text out "N         $after "
expect_text out 'No drain is needed.'

expect_exit 3 sh -c '"$PROGRAM" tank > /dev/full'
expect_text err 'the output is incomplete'

echo 'drain 41 L' > wrong
expect_exit 1 "$PROGRAM" wrong
expect_text err 'line 1: by the log, the tank holds only 0 L'

expect_exit 2 "$PROGRAM" missing
expect_text err 'no such file or folder'

expect_exit 0 "$PROGRAM" --help
expect_text out usage
expect_text out --weigh
