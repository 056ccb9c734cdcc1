#!/bin/sh
# Follows README.md from an empty folder, and checks that its example prints what it says.
set -e
package=$PWD
folder=$(mktemp -d)
trap 'rm -rf "$folder"' EXIT

# Prints README.md's block of code in some language.
block() { sed -n "/^\`\`\`$1\$/,/^\`\`\`\$/p" "$package/README.md" | sed '1d;$d'; }

cd "$folder"
eval "$(block sh | sed 's/PATH-TO-LAYERS/"$package"/')"
block stet > src/main.stet
stet run > "$folder/printed"
block text | diff - "$folder/printed"
