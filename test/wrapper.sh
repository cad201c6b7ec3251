#!/bin/sh
# Adds the package to a program of its own, builds that as a library for other languages, and calls
# it from Python.
set -eu

package=$PWD
app=$(mktemp -d)
trap 'rm -rf "$app"' EXIT
cp test/wrapper/package.stet test/wrapper/finder.stet test/wrapper/test_finder.py "$app"
cd "$app"
stet add "$package" health/nearest_pharmacy

# This passes on each type that the package offers, so one that's added later is tried too.
echo 'import health/nearest_pharmacy' > every_type.stet
for type in $(sed -n 's/^pub type \([A-Za-z]*\) .*/\1/p' "$package/nearest_pharmacy.stet"); do
  if [ "$type" = Index ]; then continue; fi
  name=pass_$(echo "$type" | tr A-Z a-z)
  echo "export fn $name(value: nearest_pharmacy.$type) -> nearest_pharmacy.$type { value }"
done >> every_type.stet

# This is the wrapper that README.md shows.
sed -n '/^```stet file=pharmacies.stet$/,/^```$/p' "$package/README.md" | sed '1d;$d' > pharmacies.stet
grep -q '^export fn' pharmacies.stet

for language in kotlin swift python; do
  for wrapper in every_type finder pharmacies; do
    stet build --lib $language $wrapper.stet -o dist/$language/$wrapper
  done
done

python3 -m zipfile -e dist/python/finder/*.whl dist/site-packages
PYTHONPATH=dist/site-packages python3 -B -m unittest test_finder

# An index's insides, and the helpers in the pub modules, stay out of reach.
is_refused() {
  printf 'import health/nearest_pharmacy/%s\npub fn pry%s\n' "$1" "$2" > pry.stet
  if stet check pry.stet > refusal.txt 2>&1; then echo "not refused: $2"; exit 1; fi
  grep -E 'error: (private-field|not-listed):' refusal.txt
}

is_refused index '(loaded: index.Index) { _ = loaded.tree }'
is_refused saved '() { _ = saved.begin(2) }'
is_refused trips '(_speed: trips.Speed) {}'
