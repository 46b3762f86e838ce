#!/bin/sh
# Releases programs from a separate project that adds this package as README.md says, and checks
# what each release prints. Run it from this package's folder.
set -eu

package=$PWD
scratch=$(mktemp -d)
trap 'rm -rf "$scratch"' EXIT
failures=0

# Runs a command, and shows what it printed only if it fails.
quietly() {
  "$@" > "$scratch/log" 2>&1 || { cat "$scratch/log"; return 1; }
}

quietly stet new "$scratch/app" tool empty
cd "$scratch/app"
rm -rf src/* test
quietly stet add "$package" local/sparsedecimal

# Releases the program that's on standard input. Its arguments are a title and what it has to print.
check_release() {
  cat > src/main.stet
  rm -rf out
  if ! quietly stet release -o out/app; then
    echo "FAILED: $1 can't be released"
    failures=$((failures + 1))
  elif ! printed=$(out/app) || [ "$printed" != "$2" ]; then
    printf 'FAILED: %s printed\n%s\nin place of\n%s\n' "$1" "$printed" "$2"
    failures=$((failures + 1))
  else
    echo "released: $1"
  fi
}

check_release "100 divided by 3" "33.33" <<'END'
import local/sparsedecimal { SparseDecimal }

fn main() {
  (total, count) = (SparseDecimal.parse("100", 64), SparseDecimal.from_int(3, 64))
  Console.print("{total.divided_by(count, :places(2), 64)}")
}
END

[ "$failures" -eq 0 ]
