#!/bin/sh
# Adds the package to a new project, as a user would, and runs tests/ and the README's example there.
set -eu

package=$PWD
project=$(mktemp -d)
trap 'rm -rf "$project"' EXIT
cd "$project"

# Prints the README's code block in the given language.
readme_block() {
  sed -n "/^\`\`\`$1\$/,/^\`\`\`\$/p" "$package/README.md" | sed '1d;$d'
}

stet new . tool empty
stet add "$package" local/emitter
readme_block stet > src/main.stet
for file in "$package"/tests/*.tests; do
  sed 's|^import emitter |import local/emitter |' "$file" > "src/${file##*/}"
done

stet test
stet run > printed.txt
readme_block text | diff - printed.txt
