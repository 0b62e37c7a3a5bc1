#!/bin/sh
# Hosts copy the README's examples, so this builds them as a host would, in a project of its own.
set -eu

package=$PWD
host=$(mktemp -d)
trap 'rm -rf "$host"' EXIT
cd "$host"

fail() {
  echo "$1"
  cat printed
  exit 1
}

# Prints an example, by its number.
example() {
  awk -v wanted="$1" '
    /^```/ { is_code = ($0 == "```stet"); count += is_code; next }
    is_code && count == wanted
  ' "$package/README.md"
}

mkdir src
example 1 > src/main.stet
{
  head -n 1 "$package/package.stet"
  echo "limits src/main.stet"
  echo "  may read songs.wav, waltz.wav, tango.wav, news.wav"
} > package.stet
stet add "$package" clinic/radio_dial > printed 2>&1 || fail "the package can't be added"

# The first example runs as it's shown, before there are any sound files.
stet build --dev -o host > printed 2>&1 || fail "the first example doesn't build"
./host > printed 2>&1 || fail "the first example stops"
[ "$(cat printed)" = "Home at 900000 Hz" ] || fail "the first example prints something else"

# No example may have a call that could panic on what comes from outside, such as the time.
examples=$(grep -c '^```stet' "$package/README.md")
for number in $(seq "$examples"); do
  {
    echo "must only panic explicitly"
    example "$number"
  } > src/main.stet
  stet prove --thorough > printed 2>&1 || fail "example $number isn't proved safe from panics"
done

# A minute of 8-bit sound at 48 kHz, with the size that means "to the end of the file".
for name in waltz tango news; do
  {
    printf 'RIFF\377\377\377\377WAVEfmt \20\0\0\0\1\0\1\0\200\273\0\0\200\273\0\0\1\0\10\0'
    printf 'data\377\377\377\377'
    head -c 2880000 /dev/zero
  } > "$name.wav"
done

# Runs the playlist example, with its first midnight in another year.
run_playlists_from() {
  example 3 | sed "s/\"2027-01-04T/\"$1-01-04T/" > src/main.stet
  stet build --dev -o host > printed 2>&1 || fail "the playlist example doesn't build"
  ./host > printed 2>&1 || fail "the playlist example stops, with its first midnight in $1"
}

run_playlists_from 9000
sed -n 1p printed | grep -q "computer's clock is wrong" || fail "there's no warning"

# That's 9:00 in the clinic's time zone.
[ "$(sed -n 2p printed)" = "9000-01-04T08:00:00.000Z Dance: The Last Waltz" ] ||
  fail "it doesn't carry on from the clock's zero"

run_playlists_from 1960
grep -q "Dance: The Last Waltz" printed || fail "there's no running order"
if grep -q "clock" printed; then fail "there's a warning, though the clock is right"; fi
