#!/bin/sh
# Tests the output and exit codes of the built program, $PROGRAM. It runs in an empty folder.
set -eu

# Runs a command, saves what it prints in the files out and err, and checks its exit code.
expect_exit() {
  expected_code=$1
  shift
  code=0
  "$@" > out 2> err || code=$?
  if [ "$code" != "$expected_code" ]; then
    echo "$*: expected exit code $expected_code, but got $code: $(cat err)"
    exit 1
  fi
}

expect_text() {
  grep -qF -- "$2" "$1" || { echo "expected '$2' in $1, but got: $(cat "$1")"; exit 1; }
}

# Prints an mbox entry whose snapshot has this serial, and a record for each other argument.
mail() {
  serial=$1
  shift
  printf 'From ops@registry.example Thu Jan  7 06:00:00 2027\nSubject: dump-%s\n' "$serial"
  printf 'Content-Type: multipart/mixed; boundary=cut\n\n--cut\n'
  printf 'Content-Disposition: attachment; filename=dump\nContent-Transfer-Encoding: base64\n\n'
  printf '%s\n' "serial $serial" "$@" 'end of snapshot' | base64
  printf -- '--cut--\n\n'
}

{ mail 1 'a 1' 'c 3'; mail 4294967295 'b 2' 'a 0'; } > inbox
expect_exit 0 "$PROGRAM" ingest db inbox
expect_text out '2 stored, 0 duplicate, 0 refused'

cat db/base db/journal-* > before
mail 0 'a 9' >> inbox
expect_exit 1 "$PROGRAM" ingest db inbox
expect_text err 'refused mail 3 subject dump-0: serial 0 is older than 1'
cat db/base db/journal-* | cmp - before

# Saving the list of refused mail doesn't write through a link to the base copy.
ln -sf base db/refused
expect_exit 2 "$PROGRAM" ingest db inbox
expect_text err 'symbolic link'
cat db/base db/journal-* | cmp - before
rm db/refused

# A link that leads nowhere isn't taken for an empty list, even if there's no refusal to save.
ln -s gone db/refused
mail 2 'a 2' > newer
expect_exit 2 "$PROGRAM" ingest db newer
expect_text err 'symbolic link'
rm db/refused

# Nor is one taken for having no policy, or nothing held.
for name in policy held; do
  ln -s gone "db/$name"
  expect_exit 2 "$PROGRAM" ingest db newer
  expect_text err 'symbolic link'
  rm "db/$name"
done

expect_exit 0 "$PROGRAM" verify db
expect_text out 'journal-000001: serial 1, 2 records, matches the original'

# The digest in a file's first line is that of what rebuild prints.
expect_exit 0 "$PROGRAM" rebuild db --serial 4294967295
printf 'serial 4294967295\na 0\nb 2\nend of snapshot\n' | cmp - out
expect_text db/base "original 4294967295 sha256 $(sha256sum < out | cut -d ' ' -f 1)"

# Runs ingest --new-only on mail that's refused or held, with its output redirected as $1 says.
ingest_new() { eval '"$PROGRAM" ingest alerts troubled --new-only' "$1"; }

mkdir alerts
echo 'max-jump 5' > alerts/policy
{ mail 1 'a 1'; mail 1 'a 2'; mail 100 'a 3'; } | sed 's/^Subject:/Message-ID:/' > troubled
expect_exit 4 "$PROGRAM" ingest alerts troubled

# Trouble doesn't become known if its report is lost to a closed pipe, a closed stream or a full disk.
python3 -c '
import os, subprocess, sys
reader, writer = os.pipe()
os.close(reader)
sys.exit(subprocess.run(sys.argv[1:], stdout=writer, stderr=writer).returncode == 0)
' "$PROGRAM" ingest alerts troubled --new-only
expect_exit 4 ingest_new '>&- 2>&-'
expect_exit 4 ingest_new '> /dev/full'
test ! -e alerts/known
expect_exit 4 ingest_new '2> /dev/full'
expect_text out '0 stored, 1 duplicate, 1 refused, 1 held'
expect_exit 1 ingest_new ''
expect_text out '0 stored, 1 duplicate, 1 refused, 1 known'
expect_exit 0 ingest_new ''

# Lost output only gets its own exit code from a run that would have exited with 0.
without_output() { "$PROGRAM" "$@" > /dev/full; }
expect_exit 101 without_output ingest alerts troubled --new-only
expect_exit 101 without_output verify alerts
expect_exit 1 without_output ingest db inbox
expect_exit 4 without_output ingest alerts troubled
expect_exit 2 without_output rebuild alerts

# Saving the list of known trouble doesn't write through a link either.
ln -sf base alerts/known
expect_exit 4 ingest_new ''
expect_text err 'symbolic link'
expect_exit 0 "$PROGRAM" verify alerts

expect_exit 2 "$PROGRAM" ingest other missing
expect_text err 'no such file or folder'
expect_exit 2 "$PROGRAM" ingest other db
expect_text err 'folder'
cat inbox | expect_exit 2 "$PROGRAM" ingest other /dev/stdin
expect_text err 'a pipe'
test ! -e other

expect_exit 0 "$PROGRAM" --help
expect_text out usage
