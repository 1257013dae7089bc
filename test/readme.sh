#!/bin/sh
# Runs each example in README.md, and compares what it prints with the text that follows it there.
set -eu

mkdir -p tmp
folder=$(mktemp -d tmp/readme_XXXXXX)
trap 'rm -r "$folder"' EXIT

awk -v folder="$folder" '
  /^```stet/ { file = folder "/example" ++number ".stet"; next }
  /^```text/ { file = folder "/example" number ".txt"; next }
  /^```/ { file = "" }
  file { sub("local/subtrees", "subtrees"); print > file }
' README.md

for example in "$folder"/*.stet; do
  stet run "$example" > "$folder/printed"
  diff "${example%.stet}.txt" "$folder/printed"
done
