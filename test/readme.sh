#!/bin/sh
# Runs each example in README.md, and compares what it prints with the text block that follows it.
set -eu
dir=tmp/readme
rm -rf "$dir"
mkdir -p "$dir"
trap 'rm -rf "$dir"' EXIT

# Inside the package's own folder, it's imported by its plain name.
awk -v dir="$dir" '
  /^```stet$/ { count += 1; file = dir "/example" count ".stet"; awaits_output = 1; next }
  /^```text$/ && awaits_output { file = dir "/example" count ".txt"; awaits_output = 0; next }
  /^```/ { file = ""; next }
  file { sub(/^import motion\//, "import "); print > file }
' README.md

for example in "$dir"/*.stet; do
  stet run "$example" > "$dir/printed"
  diff "${example%.stet}.txt" "$dir/printed"
done
