# What the scripts share. Each runs in an empty folder, with the built program in $PROGRAM.

# Runs a command, saves what it prints in the files out and err, and checks its exit code.
expect_exit() {
  expected_code=$1
  shift
  code=0
  "$@" > out 2> err || code=$?
  if [ "$code" != "$expected_code" ]; then
    echo "$*: expected exit code $expected_code, but got $code: $(cat err)"
    exit 1
  fi
}

expect_text() {
  grep -qF -- "$2" "$1" || { echo "expected '$2' in $1, but got: $(cat "$1")"; exit 1; }
}

# Expects the plan on standard input to be made, with this many holes.
expect_holes() {
  expect_exit 0 "$PROGRAM"
  holes=$(grep -c ' mm  drill ' out)
  [ "$holes" = "$1" ] || { echo "expected $1 holes, but got $holes"; exit 1; }
}

# Expects the plan on standard input to be refused in these words, with no list.
expect_refusal() {
  expect_exit 1 "$PROGRAM"
  [ ! -s out ] || { echo "expected no list, but got: $(cat out)"; exit 1; }
  expect_text err "$1"
}

fine_limits() {
  printf 'end margin: 1 mm\nhole spacing: 1 mm\nclearance: 1 mm\n'
}

# Prints COUNT arms, from a1 to the top, and a rod for each. Each arm holds just the one before it,
# and a1 holds the piece a0. The rods weigh GRAMS, and come in that many LENGTHS from LONGEST down.
#   chain COUNT [GRAMS LONGEST LENGTHS]
chain() {
  seq "$1" | awk -v grams="${2:-100}" -v longest="${3:-10000}" -v lengths="${4:-1}" '{
    print "rod r" $1 ": " longest - $1 % lengths " mm, " grams " g"
    print "arm a" $1 ": a" $1 - 1
  }'
}

# Chooses the same LENGTH for the strings of a0 and a chain of COUNT arms, from the bottom up.
#   chain_strings COUNT LENGTH
chain_strings() {
  seq 0 "$1" | sed "s/.*/string a&: $2 mm/"
}
