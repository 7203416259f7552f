#!/bin/sh
# Runs README.md's examples as a reader would, with the draft after the first one's last line.
set -eu

stet build --lib c harris.stet -o dist/readme
cd dist/readme

# Prints the block of C that has these words.
example() {
  awk -v words="$1" '
    /^```c$/ { is_code = 1; block = ""; next }
    /^```$/ { if (is_code && index(block, words)) printf "%s", block; is_code = 0 }
    is_code { block = block $0 "\n" }
  ' ../../README.md
}

example harris_try_build_draft > draft.inc
example 'int main' | awk '/^  return / { print "#include \"draft.inc\"" } { print }' > examples.c

# Changes the examples' records by a sed script, and checks their exit code and all that they print.
check() {
  sed "$1" examples.c > changed.c
  cc -Wall -Wextra -Werror -fsanitize=address,undefined -fno-sanitize-recover=all \
    changed.c harris_rt.c harris_try.c libharris.a -pthread -o changed
  code=0
  ./changed > printed.txt 2>&1 || code=$?
  printf '%b' "$3" | diff -u - printed.txt
  test "$code" = "$2"
}

circular='s/\.object = 1002}/&, {1002, harris_Relation_above, 1001}/; s/{notes, 1}/{notes, 2}/'
check "$circular; s/1001/1/g; s/1002/2/g" 1 'Check note 0\nCheck note 1\n'

# These are the other ways that a call can end. The sanitizer reports any result that isn't freed.
check '' 0 '1001 is not before 98\n'
check 's/\.object = 1002/.object = 9/' 1 'A record is bad\n'
stopped='The call stopped: Where at the boundary\n'
check 's/harris_Relation_above/99/' 1 "$stopped$stopped"
