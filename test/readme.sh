#!/bin/sh
# Runs each of README.md's examples, and checks that it prints what README.md says.
set -e

# Prints the block of this language that has this number, counted from 1.
block() {
  awk -v fence="\`\`\`$1" -v wanted="$2" '
    $0 == "```" { inside = 0 }
    inside { print }
    $0 == fence { inside = ++seen == wanted }
  ' README.md
}

count=$(grep -c '^```stet$' README.md)
for number in $(seq "$count"); do
  folder=tmp/readme/example$number
  mkdir -p "$folder"
  block stet "$number" | sed 's|^import local/unmix$|import unmix|' > "$folder/main.stet"
  block text "$number" > "$folder/expected.txt"
  stet build "$folder/main.stet" --dev -o "$folder/example"
  (cd "$folder" && ./example > printed.txt && diff expected.txt printed.txt)
done
