#!/bin/sh
# Releases programs from a separate project that adds this package as README.md says, and checks
# what each release prints. Run it from this package's folder.
#
# It releases one program that divides. With `all`, it goes on to every call, which takes too long
# for the gate.
set -eu

package=$PWD
scratch=$(mktemp -d)
trap 'rm -rf "$scratch"' EXIT
failures=0

# Runs a command, and shows what it printed only if it fails.
quietly() {
  "$@" > "$scratch/log" 2>&1 || { cat "$scratch/log"; return 1; }
}

quietly stet new "$scratch/app" tool empty
cd "$scratch/app"
rm -rf src/* test
quietly stet add "$package" local/sparsedecimal

# Releases the program that's on standard input. Its arguments are a title and what it has to print.
check_release() {
  cat > src/main.stet
  rm -rf out
  if ! quietly stet release -o out/app; then
    echo "FAILED: $1 can't be released"
    failures=$((failures + 1))
  elif ! printed=$(out/app) || [ "$printed" != "$2" ]; then
    printf 'FAILED: %s printed\n%s\nin place of\n%s\n' "$1" "$printed" "$2"
    failures=$((failures + 1))
  else
    echo "released: $1"
  fi
}

check_release "100 divided by 3" "33.33" <<'END'
import local/sparsedecimal { SparseDecimal }

fn main() {
  (total, count) = (SparseDecimal.parse("100", 64), SparseDecimal.from_int(3, 64))
  Console.print("{total.divided_by(count, :places(2), 64)}")
}
END

if [ "${1-}" != all ]; then exit "$failures"; fi

# Each of the example's comments is the line that's printed there.
sed -n '/^```stet$/,/^```$/p' "$package/README.md" | grep -v '^```' > "$scratch/example"
comments=$(sed -n 's|.*Console.print(.*)  *// ||p' "$scratch/example")
check_release "README.md's example" "$comments" < "$scratch/example"

# The demo's own test lists the lines that it prints.
sed 's|^import sparsedecimal|import local/sparsedecimal|' "$package/demo/main.stet" > "$scratch/demo"
lines=$(sed -n 's|^    "\(.*\)",$|\1|p' "$package/demo/main.tests")
check_release "the demo" "$lines" < "$scratch/demo"

# A row has a call's name, code that makes the call, and the value that the code ends with.
cat > "$scratch/calls" <<'END'
zero|SparseDecimal.zero()|0
from_int|SparseDecimal.from_int(-7, 64)|-7
parse|SparseDecimal.parse("1.50", 64)|1.5
parse_sum|SparseDecimal.parse_sum("1e1000000000 - 1", 64)|1e1000000000 - 1
block_count|number("19.99").block_count()|2
is_zero|number("-0").is_zero()|true
sign|number("-2").sign()|-1
negated|number("2").negated()|-2
compare|number("2").compare(number("1e100"))|-1
==|number("1.50") == number("1.5")|true
sort|var values = [number("2"), number("1")]; SparseDecimal.sort(edit values); values[0]|1
plus|number("1e100").plus(number("1"), 64)|1e100 + 1
minus|number("1e100").minus(number("1"), 64)|1e100 - 1
add|var total = number("1e100"); total.add(number("1"), 64); total|1e100 + 1
times|number("1.5").times(number("3"), 64)|4.5
divided_by|number("2").divided_by(number("3"), :digits(3), 64)|0.667
remainder|number("1e100").remainder(number("7"), 64)|4
is_multiple_of|number("1e100").is_multiple_of(number("0.25"))|true
rounded|number("2.675").rounded(:places(2), 64)|2.68
rounded_text|number("12345").rounded_text(2, 64)|12000
fixed_text|number("19.9").fixed_text(2, 64)|19.90
END

for name in $(sed -n 's/^pub \(inline \)\{0,1\}fn SparseDecimal\.\([a-z_]*\).*/\2/p' \
  "$package/sparsedecimal.stet"); do
  grep -q "^$name|" "$scratch/calls" || { echo "FAILED: no row calls $name"; exit 1; }
done

# Releases a program that makes the calls in some rows. Its arguments are a title and those rows.
check_calls() {
  {
    echo 'import local/sparsedecimal { SparseDecimal }'
    case $2 in *number*)
      echo 'fn number(text: Str) -> SparseDecimal { SparseDecimal.parse(text, 64) }'
    esac

    echo 'fn main() {'
    echo "$2" | awk -F '|' '{
      count = split($2, steps, "; ")
      for (i = 1; i < count; i++) print "  " steps[i]
      print "  Console.print(\"{" steps[count] "}\")"
    }'
    echo '}'
  } > "$scratch/program"
  check_release "$1" "$(echo "$2" | cut -d '|' -f 3)" < "$scratch/program"
}

check_calls "every call" "$(cat "$scratch/calls")"

# What a release has to prove depends on which calls the program makes, so each is also tried alone.
while read -r row <&3; do
  check_calls "${row%%|*} alone" "$row"
done 3< "$scratch/calls"

exit "$failures"
