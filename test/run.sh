#!/bin/sh
# Tests the output and exit codes of the built program, $PROGRAM. It runs in an empty folder.
set -eu

# Runs a command, saves what it prints in the files out and err, and checks its exit code.
expect_exit() {
  expected_code=$1
  shift
  code=0
  "$@" > out 2> err || code=$?
  if [ "$code" != "$expected_code" ]; then
    echo "$*: expected exit code $expected_code, but got $code: $(cat err)"
    exit 1
  fi
}

expect_text() {
  grep -qF -- "$2" "$1" || { echo "expected '$2' in $1, but got: $(cat "$1")"; exit 1; }
}

printf 'id,name,father,mother\nn,Nadia,,\nm,Maya,,n\n' > pair.csv
expect_exit 0 "$PROGRAM" pack pair.csv -o pair.kin
expect_exit 0 "$PROGRAM" unpack pair.kin
diff pair.csv out

# A family can be packed into a pipe.
"$PROGRAM" pack pair.csv -o /dev/stdout 2> err | cmp - pair.kin

expect_exit 1 "$PROGRAM" unpack missing
expect_text err 'no such file or folder'

# Every command reports an answer that it couldn't write, and doesn't exit as a crash does.
if [ -c /dev/full ]; then
  for command in 'unpack pair.kin' 'relate pair.kin m n' 'find pair.kin maya' 'inspect pair.kin' \
    'invent 5' 'merge pair.kin pair.csv -o unreported.kin'; do
    expect_exit 1 sh -c "\"\$PROGRAM\" $command > /dev/full"
    expect_text err 'the disk is full'
  done

  expect_exit 1 test -e unreported.kin
fi

# Births that are added at the same time are all kept.
for baby in 1 2 3 4 5 6 7 8; do
  printf 'id,name,father,mother\n%s,,,m\n' "$baby" | "$PROGRAM" merge pair.kin - -o pair.kin > out &
done
wait
expect_exit 0 "$PROGRAM" inspect pair.kin
expect_text out '10 people'

# Those that have no id each get their own.
for baby in a b c d e f g h; do
  printf 'id,name,father,mother\n,%s,,m\n' "$baby" | "$PROGRAM" merge pair.kin - -o pair.kin > out &
done
wait
expect_exit 0 "$PROGRAM" unpack pair.kin
grep ',[a-h],,m$' out | cut -d, -f1 | sort -n | paste -s -d ' ' - > numbers
expect_text numbers '9 10 11 12 13 14 15 16'

# THEIRS may lose its ids even as standard input, but a copy of it may not.
cp pair.kin theirs.kin
cp pair.kin copy.kin
printf 'id,name,father,mother\n' | "$PROGRAM" pack - -o nobody.kin 2> err
expect_exit 1 "$PROGRAM" merge nobody.kin - -o copy.kin --prefix BR < theirs.kin
expect_text err 'would lose 18 people'
expect_exit 0 "$PROGRAM" merge nobody.kin - -o theirs.kin --prefix BR < theirs.kin

# Of several families that are saved to one new file at the same time, just one gets it.
for id in 1 2 3 4 5 6 7 8; do
  printf 'id,name,father,mother\n%s,,,\n' "$id" |
    { "$PROGRAM" merge nobody.kin - -o new.kin > out 2> err && echo "$id,,," >> saved; } &
done
wait
expect_exit 0 "$PROGRAM" unpack new.kin
tail -n +2 out | diff saved -

expect_exit 0 "$PROGRAM" --help
expect_text out usage
