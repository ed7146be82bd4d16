#!/bin/sh
# Runs each whole program in README.md. It has to print just what the comments after its calls of
# Console.print say.
set -eu

mkdir -p tmp
folder=$(mktemp -d tmp/readme.XXXXXX)
trap 'rm -rf "$folder"' EXIT

awk -v folder="$folder" '
  /^import climate\/modelcal/ { file = folder "/line_" NR ".stet"; sub("climate/", "") }
  /^```/ { file = "" }
  file { print > file }
' README.md

for example in "$folder"/*.stet; do
  sed -n 's|.*Console\.print(.*  // ||p' "$example" > "$folder/expected"
  stet run "$example" > "$folder/printed"
  diff "$folder/expected" "$folder/printed" || { echo "wrong output from $example"; exit 1; }
done
