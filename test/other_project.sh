#!/bin/sh
# Adds the library to another project, as README.md says to, and calls it from there.
set -eu
top=$(cd "$(dirname "$0")/.." && pwd)

stet new caller tool empty > /dev/null
cd caller
stet add "$top/src" water/billing

# Runs the program in the file $1, whose imports name the library's modules by their paths.
run() {
  sed -e 's#^import \.\./src/billing#import water/billing#' \
    -e 's#^import \.\./src/#import water/billing/#' "$1" > src/main.stet
  stet run > printed.txt
  diff - printed.txt
}

run "$top/examples/library.stet" <<'END'
Ada pays 200 cents
Bo pays 2800 cents
END

run "$top/examples/parts.stet" <<'END'
Liters: [2000, 9000], and 1000 leaked
Water: [200, 1300]
Leaks: [50, 450]
Pumping: [0, 70]
100 coins by residents: [33, 67]
Compared as: flat 1, and blank: false
Used 9,000 liters, by estimate (standard)
Refused: the building's own meters add up to 2000 liters, but the main meter has only 1000
Due: [250, 1820]
June again: its period doesn't start the day after the previous one ends
END
