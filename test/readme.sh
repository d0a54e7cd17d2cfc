#!/bin/sh
# Runs the first example in README.md, and compares what it prints with the text that follows it.
set -eu

first_block() {
  awk -v fence="\`\`\`$1" 'inside && /^```/ { exit } inside { print } $0 == fence { inside = 1 }' README.md
}

mkdir -p tmp/readme
trap 'rm -rf tmp/readme' EXIT

# A program inside this folder imports the package without the scope that `stet add` gives it.
first_block stet | sed 's|import local/families|import families|' > tmp/readme/main.stet
first_block text > tmp/readme/expected
stet run tmp/readme/main.stet > tmp/readme/printed
diff tmp/readme/expected tmp/readme/printed
