#!/bin/sh
# Tests the output and exit codes of the built program, $PROGRAM. Each function whose name begins
# with test_ runs in an empty folder of its own, and makes all the files that it needs.
set -eu

# Runs a command, saves what it prints in the files out and err, and checks its exit code.
expect_exit() {
  expected_code=$1
  shift
  code=0
  "$@" > out 2> err || code=$?
  if [ "$code" != "$expected_code" ]; then
    echo "$*: expected exit code $expected_code, but got $code: $(cat err)"
    exit 1
  fi
}

expect_text() {
  grep -qF -- "$2" "$1" || { echo "expected '$2' in $1, but got: $(cat "$1")"; exit 1; }
}

# Inspects a sample of the given kind, and checks the exit code and that the file is untouched.
inspect_sample() {
  "$PROGRAM" sample "$1" > journal
  cp journal before
  expect_exit "$2" "$PROGRAM" inspect journal
  cmp journal before
}

# Checks that saving to the link $2 ends as saving to its target $1 does, but for the name.
expect_like() {
  target_code=0
  "$PROGRAM" inspect journal --output "$1" > out 2> err 3<> report || target_code=$?
  sed "s|\"$1|\"$2|" err > expected_err
  expect_exit "$target_code" "$PROGRAM" inspect journal --output "$2" 3<> report
  cmp -s err expected_err || { echo "$2 to $1: $(cat err), not $(cat expected_err)"; exit 1; }
  test ! -s out
  test -L "$2"
}

test_a_lone_start_marker_is_a_torn_tail() {
  printf 'CCJ1' > torn
  expect_exit 1 "$PROGRAM" inspect torn
  expect_text out 'torn tail at byte 0'
}

test_a_failed_read_is_not_an_empty_journal() {
  expect_exit 2 "$PROGRAM" inspect missing
  expect_text err 'no such file or folder'
  expect_exit 2 "$PROGRAM" inspect .
  test ! -s out
}

test_the_command_line() {
  expect_exit 0 "$PROGRAM" --help
  expect_text out usage
  expect_exit 2 "$PROGRAM" sample clean --cycles 0
}

test_each_kind_of_sample() {
  inspect_sample clean 0
  expect_text out '3     1990.000000     1987.500000  complete'
  inspect_sample torn 1
  expect_text out 'INCOMPLETE: torn tail'
  inspect_sample restart 1
  expect_text out 'INCOMPLETE: counter reset'
  inspect_sample corrupt 3
  expect_text out 'INCOMPLETE: corruption'
  expect_text out '4     1985.000000     1982.500000  complete'
}

test_a_pause_in_a_pipe_is_not_the_end() {
  inspect_sample corrupt 3
  mv out expected

  # It comes between two records, or partway through one.
  for size in 28 40; do
    { head -c "$size" journal; sleep 0.2; tail -c "+$((size + 1))" journal; } |
      expect_exit 3 "$PROGRAM" inspect /dev/stdin
    cmp out expected
  done
}

test_a_lost_report_is_an_error() {
  [ -w /dev/full ] || return 0
  "$PROGRAM" sample corrupt > journal
  expect_exit 2 sh -c '"$PROGRAM" inspect journal > /dev/full'
  expect_exit 2 sh -c '"$PROGRAM" life journal > /dev/full'
  expect_exit 2 sh -c '"$PROGRAM" life journal --csv > /dev/full'
  expect_exit 2 sh -c '"$PROGRAM" life journal --csv 2> /dev/full'
}

test_lost_help_is_the_same_error_as_a_lost_report() {
  [ -w /dev/full ] || return 0
  "$PROGRAM" sample corrupt > journal
  expect_exit 2 sh -c '"$PROGRAM" inspect journal > /dev/full'
  mv err expected
  for command in '' inspect life sample; do
    for words in "$command --help" "$command -h" "help $command"; do
      expect_exit 0 "$PROGRAM" $words
      expect_text out "usage: cellj $command"
      expect_exit 2 sh -c "\"\$PROGRAM\" $words > /dev/full"
      cmp err expected
    done
  done
}

# A reader that stops early, as head does, ends the program quietly, and never with a verdict.
test_a_closed_pipe() {
  "$PROGRAM" sample clean --cycles 3000 > journal
  { "$PROGRAM" inspect journal 2> err || echo $? > code; } | head -n 1 > out
  test "$(cat code)" = 141
  test ! -s err
  { "$PROGRAM" life journal --csv 2> err || echo $? > rows_code; } | head -n 1 > out
  test "$(cat rows_code)" = 141
  test ! -s err
}

test_a_closed_pipe_for_the_findings_of_csv() {
  "$PROGRAM" sample clean --cycles 30 > journal
  { "$PROGRAM" life journal --csv --max-gap 1 2>&1 > rows || echo $? > code; } | head -n 1 > out
  test "$(cat code)" = 141
}

test_a_saved_report_keeps_its_permissions() {
  inspect_sample restart 1
  mv out expected
  echo old > report
  chmod 640 report
  expect_exit 1 "$PROGRAM" inspect journal --output report
  test ! -s out
  cmp report expected
  test -n "$(find report -perm 640)"
}

test_csv_rows_are_saved_even_if_the_rest_is_lost() {
  [ -w /dev/full ] || return 0
  "$PROGRAM" sample restart > journal
  expect_exit 1 "$PROGRAM" life journal --csv
  mv out expected
  echo old > report
  expect_exit 2 sh -c '"$PROGRAM" life journal --csv --output report 2> /dev/full'
  cmp report expected
}

test_what_cannot_be_replaced_in_one_step_is_refused() {
  "$PROGRAM" sample restart > journal
  ln -s journal symbolic
  echo old > report
  cp report before
  mkdir reports
  mkfifo pipe
  for output in reports pipe /dev/stdout /dev/fd/3; do
    expect_exit 2 "$PROGRAM" inspect symbolic --max-gap 1 --output "$output" 3<> report
    expect_text err "$output"
    test ! -s out
    cmp report before
  done
}

test_dev_null_discards_the_report() {
  "$PROGRAM" sample restart > journal
  ln -s /dev/null discard
  for output in /dev/null discard; do
    expect_exit 1 "$PROGRAM" inspect journal --output "$output"
    test ! -s out
    test ! -s err
  done
  test -L discard
}

test_the_journal_is_spared_under_any_name() {
  "$PROGRAM" sample restart > journal
  cp journal before
  ln -s journal symbolic
  ln journal hard
  ln -s . folder
  for input in journal symbolic /dev/stdin; do
    for output in journal symbolic hard folder/journal "$PWD/journal"; do
      expect_exit 2 "$PROGRAM" inspect "$input" --output "$output" < journal
      expect_text err "it's the journal"
      cmp journal before
    done
  done
}

test_a_piped_journal_is_spared_even_with_no_intact_record() {
  "$PROGRAM" sample restart > journal
  for size in 1000000 28 27 1 0; do
    head -c "$size" journal > piped
    cp piped before
    cat piped | expect_exit 2 "$PROGRAM" inspect /dev/stdin --output piped
    expect_text err '"piped": '
    cmp piped before
  done
}

test_a_file_that_only_resembles_the_journal_is_replaced() {
  # This one has the same size.
  echo old > other
  printf CCJ1 | expect_exit 1 "$PROGRAM" inspect /dev/stdin --output other
  expect_text other 'torn tail'

  # This one is empty too, but the journal didn't come through a pipe.
  : > other
  expect_exit 0 "$PROGRAM" inspect /dev/null --output other
  expect_text other 'Read 0 intact records'
}

test_a_journal_with_the_name_of_the_hidden_file_is_spared() {
  "$PROGRAM" sample restart > journal
  mkdir reports
  hidden=reports/.r.af63ef4c86020cd5.saving~
  cp journal "$hidden"
  ln -s . folder
  ln -s reports/r to_r
  for output in reports/r folder/reports/r reports/../reports/r "$PWD/reports/r" to_r; do
    expect_exit 2 "$PROGRAM" inspect journal --output "$output"
    expect_text err 'would remove the journal'
    cmp "$hidden" journal
  done
}

test_looking_for_journals_does_not_change_why_a_path_is_refused() {
  "$PROGRAM" sample restart > journal
  echo old > report
  expect_exit 2 "$PROGRAM" inspect journal --output nowhere/../report
  test "$(cat err)" = 'cellj: "nowhere/../report": no such file or folder'
  expect_exit 2 "$PROGRAM" inspect journal --output report/
  test "$(cat err)" = 'cellj: "report/": the path or the operation is invalid'
}

test_a_link_is_followed_into_another_folder() {
  inspect_sample restart 1
  mv out expected
  mkdir reports
  ln -s reports/today latest
  expect_exit 1 "$PROGRAM" inspect journal --output=latest
  test -L latest
  cmp reports/today expected
}

test_a_refused_link_is_named_as_it_was_typed() {
  "$PROGRAM" sample restart > journal
  ln -s nowhere/report astray
  expect_exit 2 "$PROGRAM" inspect journal --output astray
  test "$(cat err)" = 'cellj: "astray": no such file or folder'
}

test_a_link_fares_as_its_target_does() {
  "$PROGRAM" sample restart > journal
  echo old > report
  mkdir reports links
  mkfifo pipe
  ln -s loop loop
  for target in report reports/new reports reports/ pipe nowhere/report nowhere/deeper/report \
    nowhere/ report/below journal loop /dev/null /dev/zero /dev/full /dev/stdout /dev/fd/3; do
    rm -f link links/link
    ln -s "$target" link
    expect_like "$target" link

    # So does a link to that link, unless it ends at one of the program's own streams.
    case $target in /dev/stdout | /dev/fd/3) continue ;; esac
    ln -s ../link links/link
    expect_like "$target" links/link
  done
}

# The program's limits don't let it look through such a link.
test_a_link_to_its_own_folder_is_denied() {
  "$PROGRAM" sample restart > journal
  mkdir reports
  ln -s ../reports reports/link
  ln -s . here
  for output in reports/link here; do
    expect_exit 2 "$PROGRAM" inspect journal --output "$output"
    test "$(tail -n 1 err)" = "cellj: \"$output\": access is denied"
  done
}

tests=$(grep -o '^test_[a-z0-9_]*' "$0")
for name in $tests; do
  echo "$name"
  mkdir "$name"
  (cd "$name"; "$name")
done
