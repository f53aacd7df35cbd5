#!/bin/sh
# Each example in the README that starts with a $ has to print the lines that are shown below it.
set -eu
top=$(dirname "$0")/..
mkdir tmp
ln -s "$PROGRAM" tmp/mesh
cp -R "$top/example" example

sed -n '/^    \$ /,/^$/s/^    //p' "$top/README.md" > shown.txt
test -s shown.txt
sed -n 's/^\$ //p' shown.txt | while read -r command; do
  printf '$ %s\n' "$command"
  sh -c "$command"
done > printed.txt
diff shown.txt printed.txt
