#!/bin/sh
# Runs bench/schedules.stet, which is only quick enough when it's optimized.
set -eu

folder=$(mktemp -d)
trap 'rm -rf "$folder"' EXIT

stet build bench/schedules.stet -o "$folder/schedules"
"$folder/schedules"
