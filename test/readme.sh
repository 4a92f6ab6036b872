#!/bin/sh
# Runs README.md's first example, which has to print just what README.md shows.
set -eu

first_block() {
  awk -v fence="\`\`\`$1" '$0 == fence { on = 1; next } on && /^```/ { exit } on' README.md
}

folder=tmp/readme
mkdir -p $folder
trap 'rm -r $folder' EXIT

# Inside its own folder, the package has no scope.
first_block stet | sed 's|^import local/addup|import addup|' > $folder/main.stet
first_block text > $folder/shown
stet build $folder/main.stet --dev -o $folder/example

# The example's engine has a bug, so it exits with 1.
code=0
$folder/example > $folder/printed || code=$?
diff $folder/shown $folder/printed
test $code = 1
