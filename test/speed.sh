#!/bin/sh
# Times held readings in an optimized build. The whole run should take a few seconds.
set -eu

work=$(mktemp -d)
trap 'rm -rf "$work"' EXIT
stet build speed/main.stet -o "$work/speed"
timeout 120 "$work/speed"
