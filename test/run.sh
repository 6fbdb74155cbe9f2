#!/bin/sh
# Tests the output and exit codes of the built program, $PROGRAM. It runs in an empty folder.
set -eu

# Runs a command, saves what it prints in the files out and err, and checks its exit code.
expect_exit() {
  expected_code=$1
  shift
  code=0
  "$@" > out 2> err || code=$?
  if [ "$code" != "$expected_code" ]; then
    echo "$*: expected exit code $expected_code, but got $code: $(cat err)"
    exit 1
  fi
}

expect_text() {
  grep -qF -- "$2" "$1" || { echo "expected '$2' in $1, but got: $(cat "$1")"; exit 1; }
}

echo 'handler h(r unique id) { let t = now() }' > in.flow
expect_exit 0 "$PROGRAM" in.flow
expect_text out 'now() on line 1 reads the clock'

echo 'handler h(r unique id) { call bank.pay() key (uuid()) }' > twice.flow
expect_exit 1 "$PROGRAM" twice.flow
expect_text out 'crash: after bank.pay on line 1'

# 10,000 handlers, in which only the first and the last share a key.
awk 'BEGIN { for (n = 0; n < 10000; n++)
  printf "handler h%d(r unique id) { call p.op() key (\"op%d\", r.id) }\n", n, n % 9999 }' > many.flow
expect_exit 1 "$PROGRAM" --quiet many.flow
[ "$(grep -c 'is safe to retry' out)" = 9998 ]
expect_text out 'with p.op in handler h9999'

# README.md's largest run: 20,000 calls, as 2,000 handlers. All are safe, so every pair is compared.
awk 'BEGIN { for (n = 0; n < 2000; n++) {
  printf "handler h%d(r unique id) {\n", n
  for (c = 0; c < 10; c++) printf "call p.op(r.amount) key (\"op%d_%d\", r.id)\n", n, c
  print "}" } }' > wide.flow
expect_exit 0 "$PROGRAM" --quiet wide.flow
[ "$(grep -c 'is safe to retry' out)" = 2000 ]

# The same run, with a changeable argument in every call.
sed 's/(r.amount)/(r.payer, r.amount, now())/' wide.flow > stamped.flow
expect_exit 1 "$PROGRAM" --quiet stamped.flow
[ "$(grep -c 'is NOT safe to retry' out)" = 2000 ]
[ "$(grep -c 'error: a retry could send p.op with other arguments' out)" = 20000 ]

# The same run with joined keys, which differ at the front, at the back, behind a position or in
# the digits beside one.
sed 's/, r.id)/ + "-" + r.id)/' wide.flow > front.flow
sed 's/key (\(".*"\), r.id)/key ("pay-" + r.id + \1)/' wide.flow > back.flow
sed '/^call/s/\(.*\))$/for n, x in r.items { \1 + ":" + n) }/' back.flow > behind.flow
sed 's/"op\([0-9]*\)_\([0-9]\)" + ":" + n/"op\1_\2" + n/' behind.flow > beside.flow
[ "$(grep -c '[0-9]" + n' beside.flow)" = 20000 ]
for joined in front.flow back.flow behind.flow beside.flow; do
  [ "$(grep -c ' + r.id' $joined)" = 20000 ]
  expect_exit 0 "$PROGRAM" --quiet $joined
  [ "$(grep -c 'is safe to retry' out)" = 2000 ]
done

# 20,000 calls again, half of them fallbacks. Each handler has a partner of its own, to declare.
awk 'BEGIN { for (n = 0; n < 10000; n++) printf "partner p%d keeps refusals\n", n
  for (n = 0; n < 10000; n++) {
    printf "handler h%d(r unique id) { call p%d.pay() key (\"pay%d\", r.id)\n", n, n, n
    printf "on refusal { call ted.pay() key (\"ted%d\", r.id) } }\n", n } }' > fallbacks.flow
expect_exit 0 "$PROGRAM" --quiet fallbacks.flow
[ "$(grep -c 'is safe to retry' out)" = 10000 ]

# The same run, with each fallback after a timeout.
sed 's/on refusal/on timeout/' fallbacks.flow > late.flow
expect_exit 1 "$PROGRAM" --quiet late.flow
[ "$(grep -c 'even though ted.pay was sent' out)" = 10000 ]

# A key that's 100,000 names away from the clock.
awk 'BEGIN { print "handler h(r unique id) { let v0 = now()"
  for (n = 1; n <= 100000; n++) printf "let v%d = v%d\n", n, n - 1
  print "call p.op() key (r.id, v100000) }" }' > long.flow
expect_exit 1 "$PROGRAM" long.flow
expect_text out '<- ... <- now() on line 1 reads the clock'

# A key that's joined by way of 100,000 names, and one that has 100,000 pieces on a line.
awk 'BEGIN { print "handler h(r unique id) { let v0 = \"a\" + r.id"
  for (n = 1; n <= 100000; n++) printf "let v%d = \"a\" + v%d + 1\n", n, n - 1
  printf "call p.op() key (v100000) call p.op() key (\"b\" + r.id"
  for (n = 0; n < 100000; n++) printf " + %d", n
  print ") }" }' > long.flow
expect_exit 0 "$PROGRAM" --quiet long.flow

# Writes a call inside $1 levels of statements, with an argument inside $1 levels of expressions.
nested() {
  awk -v levels="$1" 'BEGIN { print "handler h(r unique id) {"
    for (n = 1; n < levels; n++) print "if r.a {"
    printf "call p.op("
    for (n = 1; n < levels; n++) printf "size("
    printf "r"
    for (n = 1; n < levels; n++) printf ")"
    print ") key (r.id)"
    for (n = 0; n < levels; n++) print "}" }' > deep.flow
}

nested 1000
expect_exit 0 "$PROGRAM" deep.flow
nested 1001
expect_exit 2 "$PROGRAM" deep.flow
expect_text err 'nested too deeply'

# The deepest value, with an operator of each strength at each level.
nested 1000
sed 's/size(/r or "a" + 2 * -size(/g' deep.flow > mixed.flow
expect_exit 0 "$PROGRAM" mixed.flow

# Writes $1 levels of fallbacks, each beside a timeout block.
fallbacks() {
  awk -v levels="$1" 'BEGIN { print "partner p keeps refusals handler h(r unique id) {"
    for (n = 1; n < levels; n++) printf "let a%d = call p.op() key (%d, r.id) on refusal {\n", n, n
    for (n = 1; n < levels; n++) print "return } on timeout { return }"
    print "}" }' > deep.flow
}

fallbacks 1000
expect_exit 1 "$PROGRAM" deep.flow
[ "$(grep -c 'times out` can change' out)" = 998 ]
fallbacks 1001
expect_exit 2 "$PROGRAM" deep.flow
expect_text err 'nested too deeply'

expect_exit 2 "$PROGRAM" missing
expect_text err 'no such file or folder'

expect_exit 0 "$PROGRAM" --help
expect_text out usage
