#!/bin/sh
# Runs README.md's example as a newcomer would, in a project that adds this package, and then the
# demo. Each has to print what README.md shows.
set -eu

package=$PWD
scratch=$(mktemp -d)
trap 'rm -rf "$scratch"' EXIT

# Prints the Nth of README.md's code blocks that are in this language.
block() {
  awk -v fence="\`\`\`$1" -v wanted="$2" '
    $0 == "```" { inside = 0 }
    inside { print }
    $0 == fence && ++seen == wanted { inside = 1 }
  ' "$package/README.md"
}

cd "$scratch"
eval "$(block sh 1 | sed 's|PATH/TO/THIS/FOLDER|"$package"|')"
block stet 1 > src/main.stet
stet run > "$scratch/printed"
block text 1 | diff - "$scratch/printed"
echo "1 runs, 320 us a scan, 5 us a write" | diff - "$scratch/printed"

cd "$package"
stet run demo/main.stet > "$scratch/printed"
block text 2 | diff - "$scratch/printed"
