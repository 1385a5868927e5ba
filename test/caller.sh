#!/bin/sh
# A program that adds the package can be proved without proving the package again. A
# `proved require` on a `pub` function would make it do so, so such functions are `internal`.
set -e
package=$(pwd)
caller=$(mktemp -d)
trap 'rm -rf "$caller"' EXIT
cd "$caller"
stet new . tool empty > /dev/null
stet add "$package" market/medianslope
rm -f src/*.tests
sed 's#^import medianslope#import market/medianslope#' "$package/demo/main.stet" > src/main.stet
stet prove > report 2>&1 || { cat report; exit 1; }
if grep '^Proved' report; then exit 1; fi
stet run | grep '^median: 55/36'
stet run | grep '^wild: quote 3,'
stet run | grep '^from 10003 at minute 2 to 100080'
