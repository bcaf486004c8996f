#!/bin/sh
# Runs bench/short_calls.stet, whose times only mean something when it's optimized.
set -eu

folder=$(mktemp -d)
trap 'rm -rf "$folder"' EXIT

stet build bench/short_calls.stet -o "$folder/short_calls"
"$folder/short_calls"
