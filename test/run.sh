#!/bin/sh
# Tests the output and exit codes of the built program, $PROGRAM. It runs in an empty folder.
set -eu

# Runs a command, saves what it prints in the files out and err, and checks its exit code.
expect_exit() {
  expected_code=$1
  shift
  code=0
  "$@" > out 2> err || code=$?
  if [ "$code" != "$expected_code" ]; then
    echo "$*: expected exit code $expected_code, but got $code: $(cat err)"
    exit 1
  fi
}

expect_text() {
  grep -qF -- "$2" "$1" || { echo "expected '$2' in $1, but got: $(cat "$1")"; exit 1; }
}

printf 'CCJ1' > torn
expect_exit 1 "$PROGRAM" inspect torn
expect_text out 'torn tail at byte 0'

expect_exit 2 "$PROGRAM" inspect missing
expect_text err 'no such file or folder'

# A read that fails isn't taken for an empty journal.
expect_exit 2 "$PROGRAM" inspect .
test ! -s out

expect_exit 0 "$PROGRAM" --help
expect_text out usage

# Inspects a sample of the given kind, and checks the exit code and that the file is untouched.
inspect_sample() {
  "$PROGRAM" sample "$1" > journal
  cp journal before
  expect_exit "$2" "$PROGRAM" inspect journal
  cmp journal before
}

inspect_sample clean 0
expect_text out '3     1990.000000     1987.500000  complete'
inspect_sample torn 1
expect_text out 'INCOMPLETE: torn tail'
inspect_sample restart 1
expect_text out 'INCOMPLETE: counter reset'
inspect_sample corrupt 3
expect_text out 'INCOMPLETE: corruption'
expect_text out '4     1985.000000     1982.500000  complete'

# A pause in a pipe, between records or partway through one, isn't the journal's end.
mv out expected
for size in 28 40; do
  { head -c "$size" journal; sleep 0.2; tail -c "+$((size + 1))" journal; } |
    expect_exit 3 "$PROGRAM" inspect /dev/stdin
  cmp out expected
done

expect_exit 2 "$PROGRAM" sample clean --cycles 0

# A report that can't be written is an error, whatever the journal holds.
if [ -w /dev/full ]; then
  expect_exit 2 sh -c '"$PROGRAM" inspect journal > /dev/full'
  expect_exit 2 sh -c '"$PROGRAM" life journal > /dev/full'
  expect_exit 2 sh -c '"$PROGRAM" life journal --csv > /dev/full'
  expect_exit 2 sh -c '"$PROGRAM" life journal --csv 2> /dev/full'
fi

# So is help that can't be written, with the same message, however it's asked for.
if [ -w /dev/full ]; then
  expect_exit 2 sh -c '"$PROGRAM" inspect journal > /dev/full'
  mv err expected
  for command in '' inspect life sample; do
    for words in "$command --help" "$command -h" "help $command"; do
      expect_exit 0 "$PROGRAM" $words
      expect_text out "usage: cellj $command"
      expect_exit 2 sh -c "\"\$PROGRAM\" $words > /dev/full"
      cmp err expected
    done
  done
fi

# A reader that stops early, as head does, ends the program quietly, and never with a verdict.
"$PROGRAM" sample clean --cycles 3000 > journal
{ "$PROGRAM" inspect journal 2> err || echo $? > code; } | head -n 1 > out
test "$(cat code)" = 141
test ! -s err

# So does one that stops reading the rows of --csv, or its findings.
{ "$PROGRAM" life journal --csv 2> err || echo $? > rows_code; } | head -n 1 > out
test "$(cat rows_code)" = 141
test ! -s err
"$PROGRAM" sample clean --cycles 30 > journal
{ "$PROGRAM" life journal --csv --max-gap 1 2>&1 > rows || echo $? > findings_code; } |
  head -n 1 > out
test "$(cat findings_code)" = 141

# --output saves what would have been printed, and the file keeps its permissions.
"$PROGRAM" sample restart > journal
expect_exit 1 "$PROGRAM" inspect journal
mv out expected
echo old > report
chmod 640 report
expect_exit 1 "$PROGRAM" inspect journal --output report
test ! -s out
cmp report expected
test -n "$(find report -perm 640)"

# A link's file is saved, even in another folder, and the link stays.
mkdir reports
ln -s reports/today latest
expect_exit 1 "$PROGRAM" inspect journal --output=latest
test -L latest
cmp reports/today expected

# The journal is never replaced, whichever of its names is read and whichever is the output.
cp journal before
ln -s journal symbolic
ln journal hard
ln -s . folder
for input in journal symbolic /dev/stdin; do
  for output in journal symbolic hard folder/journal "$PWD/journal"; do
    expect_exit 2 "$PROGRAM" inspect "$input" --output "$output" < journal
    expect_text err "it's the journal"
    cmp journal before
  done
done

# Nor is it when it arrives through a pipe, even if it has no intact record.
for size in 1000000 28 27 1 0; do
  head -c "$size" journal > piped
  cp piped before
  cat piped | expect_exit 2 "$PROGRAM" inspect /dev/stdin --output piped
  expect_text err '"piped": '
  cmp piped before
done

# Nor is a journal removed for having the name of the save's hidden file, however that's reached.
hidden=reports/.r.af63ef4c86020cd5.saving~
cp journal "$hidden"
ln -s reports/r to_r
for output in reports/r folder/reports/r reports/../reports/r "$PWD/reports/r" to_r; do
  expect_exit 2 "$PROGRAM" inspect journal --output "$output"
  expect_text err 'would remove the journal'
  cmp "$hidden" journal
done

# A file that only has the same size is replaced.
echo old > other
printf CCJ1 | expect_exit 1 "$PROGRAM" inspect /dev/stdin --output other
expect_text other 'torn tail'

# So is an empty one, if the empty journal didn't come through a pipe.
: > other
expect_exit 0 "$PROGRAM" inspect /dev/null --output other
expect_text other 'Read 0 intact records'

# What can't be replaced in one step is refused, and left as it was.
mkfifo pipe
for output in reports pipe /dev/stdout /dev/fd/3; do
  expect_exit 2 "$PROGRAM" inspect symbolic --max-gap 1 --output "$output" 3<> report
  expect_text err "$output"
  test ! -s out
  cmp report expected
done

expect_exit 1 "$PROGRAM" inspect journal --output /dev/null

# Looking for journals doesn't change why a path is refused.
expect_exit 2 "$PROGRAM" inspect journal --output nowhere/../report
test "$(cat err)" = 'cellj: "nowhere/../report": no such file or folder'
expect_exit 2 "$PROGRAM" inspect journal --output report/
test "$(cat err)" = 'cellj: "report/": the path or the operation is invalid'

# A link to /dev/null discards the report too, and a link that's refused is named as it was typed.
ln -s /dev/null discard
expect_exit 1 "$PROGRAM" inspect journal --output discard
test ! -s out
test ! -s err
test -L discard
ln -s nowhere/report astray
expect_exit 2 "$PROGRAM" inspect journal --output astray
test "$(cat err)" = 'cellj: "astray": no such file or folder'

# Whatever a link leads to, it fares as its target does, but under its own name.
expect_like() {
  target_code=0
  "$PROGRAM" inspect journal --output "$1" > out 2> err 3<> report || target_code=$?
  sed "s|\"$1|\"$2|" err > expected_err
  expect_exit "$target_code" "$PROGRAM" inspect journal --output "$2" 3<> report
  cmp -s err expected_err || { echo "$2 to $1: $(cat err), not $(cat expected_err)"; exit 1; }
  test ! -s out
  test -L "$2"
}

mkdir links
ln -s loop loop
for target in report reports/new reports reports/ pipe nowhere/report nowhere/deeper/report \
  nowhere/ report/below journal loop /dev/null /dev/zero /dev/full /dev/stdout /dev/fd/3; do
  rm -f link links/link
  ln -s "$target" link
  expect_like "$target" link

  # So does a link to that link, unless it ends at one of the program's own streams.
  case $target in /dev/stdout | /dev/fd/3) continue ;; esac
  ln -s ../link links/link
  expect_like "$target" links/link
done

# The program's limits don't let it look through a link to a folder that the link is in.
ln -s ../reports reports/link
expect_exit 2 "$PROGRAM" inspect journal --output reports/link
test "$(tail -n 1 err)" = 'cellj: "reports/link": access is denied'

# The rows of --csv are saved before the rest is written, and losing that is still an error.
if [ -w /dev/full ]; then
  expect_exit 1 "$PROGRAM" life journal --csv
  mv out expected
  expect_exit 2 sh -c '"$PROGRAM" life journal --csv --output report 2> /dev/full'
  cmp report expected
fi
