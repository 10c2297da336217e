#!/bin/sh
# Runs each of README.md's programs as a user would, in a project that adds this package. It has to
# print the text block that follows it. One that's said to be a demo has to be that demo's code, so
# that the demo's tests speak for it too.
set -eu

package=$(pwd)
folder=$(mktemp -d)
trap 'rm -rf "$folder"' EXIT

# Example N becomes N.stet, N.text and, if the line before it names a demo, N.demo.
awk -v folder="$folder" '
  /^```stet$/ { n++; file = folder "/" n ".stet"; if (demo) print demo > (folder "/" n ".demo"); next }
  /^```text$/ { file = folder "/" n ".text"; next }
  /^```$/ { file = demo = ""; next }
  file { print > file; next }
  NF { demo = match($0, /demo\/[a-z_]+\.stet:$/) ? substr($0, RSTART, RLENGTH - 1) : "" }
' README.md

stet new "$folder/user" tool empty
cd "$folder/user"
stet add "$package" acme/decimals

for program in "$folder"/*.stet; do
  example=${program%.stet}
  echo "example $(basename "$example")"
  cp "$program" src/main.stet
  stet run src/main.stet > "$example.printed"
  diff "$example.text" "$example.printed"
  if [ -f "$example.demo" ]; then
    sed -n 's|^import decimals|import acme/decimals|; /^import/,$p' "$package/$(cat "$example.demo")" |
      diff "$program" -
  fi
done
