#!/bin/sh
set -e
# Adds the package to a new program, and checks that README.md's first example prints what it shows.
package=$(pwd)
. test/support/work.sh

# first_block LANGUAGE
first_block() {
  awk -v start="\`\`\`$1" 'inside && /^```/ { exit } inside; $0 == start { inside = 1 }' \
    "$package/README.md"
}

mkdir "$work/example"
cd "$work/example"
stet new . tool empty
stet add "$package" local/keydeps
first_block stet > src/main.stet
stet run src/main.stet > printed
first_block text | cmp - printed
