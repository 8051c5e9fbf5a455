#!/bin/sh
# Runs README.md's example, and checks that it prints what README.md says.
set -e
block() { sed -n "/^\`\`\`$1\$/,/^\`\`\`\$/p" README.md | sed '1d;$d'; }
mkdir -p tmp/readme
block stet | sed 's|^import local/unmix$|import unmix|' > tmp/readme/main.stet
block text > tmp/readme/expected.txt
stet build tmp/readme/main.stet --dev -o tmp/readme/example
cd tmp/readme
./example > printed.txt
diff expected.txt printed.txt
