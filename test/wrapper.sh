#!/bin/sh
# Adds the package to a program of its own, and builds that as a library for other languages.
set -eu

package=$PWD
app=$(mktemp -d)
trap 'rm -rf "$app"' EXIT
cp test/wrapper/* "$app"
cd "$app"
stet add "$package" health/nearest_pharmacy

for language in kotlin swift python; do
  stet build --lib $language finder.stet -o dist/$language
done
