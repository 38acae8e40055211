#!/bin/sh
# Runs each Stet example in README.md, in a program that has added the package as a user would.
# A line that prints ends with a comment that gives its output.
set -e

work=$(mktemp -d)
trap 'rm -rf "$work"' EXIT

# Only the sources are copied, since test/hosts.sh is writing to this folder at the same time.
mkdir "$work/popover" "$work/examples"
cp -R ./*.stet proved "$work/popover"
awk -v to="$work/examples" '
  /^```/ { file = $0 == "```stet" ? to "/" NR ".stet" : ""; next }
  file != "" { print > file }
' README.md

cd "$work"
stet new app tool empty
cd app
stet add ../popover ui/popover

for example in ../examples/*.stet; do
  cp "$example" src/main.stet
  sed -n 's|.*Console.print.*  // ||p' "$example" > ../expected
  stet run src/main.stet > ../printed
  diff ../expected ../printed
done
