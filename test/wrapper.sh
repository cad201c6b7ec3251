#!/bin/sh
# Adds the package to a program of its own, builds that as a library for other languages, and calls
# it from Python.
set -eu

package=$PWD
app=$(mktemp -d)
trap 'rm -rf "$app"' EXIT
cp test/wrapper/package.stet test/wrapper/finder.stet test/wrapper/test_finder.py "$app"
cd "$app"
stet add "$package" health/nearest_pharmacy

# This passes on each type that the package offers, so one that's added later is tried too.
echo 'import health/nearest_pharmacy' > every_type.stet
for type in $(sed -n 's/^pub type \([A-Za-z]*\) .*/\1/p' "$package/nearest_pharmacy.stet"); do
  if [ "$type" = Index ]; then continue; fi
  name=pass_$(echo "$type" | tr A-Z a-z)
  echo "export fn $name(value: nearest_pharmacy.$type) -> nearest_pharmacy.$type { value }"
done >> every_type.stet

for language in kotlin swift python; do
  for wrapper in every_type finder; do
    stet build --lib $language $wrapper.stet -o dist/$language/$wrapper
  done
done

python3 -m zipfile -e dist/python/finder/*.whl dist/site-packages
PYTHONPATH=dist/site-packages python3 -B -m unittest test_finder
