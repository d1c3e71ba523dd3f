#!/bin/sh
# Runs each example in README.md, and checks that it prints the text that's shown after it.
set -eu

# Prints the nth block of README.md that's marked with this language.
block() {
  awk -v fence="\`\`\`$1" -v n="$2" '/^```/ { inside = $0 == fence && ++seen == n; next } inside' README.md
}

count=$(grep -c '^```stet$' README.md)
mkdir -p tmp
for n in $(seq "$count"); do
  # Within the package's own folder, it's imported without a scope.
  block stet "$n" | sed 's,^import lab/barrel$,import barrel,' > tmp/example.stet
  stet run tmp/example.stet > tmp/example.txt
  block text "$n" | diff - tmp/example.txt
done

rm tmp/example.stet tmp/example.txt
