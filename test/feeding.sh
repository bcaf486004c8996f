#!/bin/sh
# Runs bench/feeding.stet, whose times only mean something when it's optimized.
set -eu

folder=$(mktemp -d)
trap 'rm -rf "$folder"' EXIT

stet build bench/feeding.stet -o "$folder/feeding"
"$folder/feeding"
