#!/bin/sh
# This job makes 800 million objects over all of its seeds, so it's worth an optimized build.
set -eu

work=$(mktemp -d)
trap 'rm -rf "$work"' EXIT

stet build bench/newcomers.stet -o "$work/newcomers"
"$work/newcomers"
