#!/bin/sh
# Runs each program in checks/. They're built first, since their times only mean something when
# they're optimized.
set -eu

folder=$(mktemp -d)
trap 'rm -rf "$folder"' EXIT

for check in checks/*.stet; do
  echo "$check"
  stet build "$check" -o "$folder/check"
  "$folder/check"
done
