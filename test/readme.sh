#!/bin/sh
# Runs README.md's examples as a reader would, with the draft after the first one's last line.
set -eu

# Prints the block in this language that has these words.
block() {
  awk -v fence="\`\`\`$1" -v words="$2" '
    $0 == fence { is_code = 1; block = ""; next }
    /^```$/ { if (is_code && index(block, words)) printf "%s", block; is_code = 0 }
    is_code { block = block $0 "\n" }
  ' README.md
}

mkdir -p dist/readme
block c 'int main' > dist/readme/example.c
block c harris_try_build_draft > dist/readme/draft.inc
block text 'Deposit 0' > dist/readme/shown.txt

# These are the page's own commands, but in a folder of their own and without a release's proofs.
block sh example.c | sed '
  s|dist/|dist/readme/|g
  s|example\.c|dist/readme/&|
  s|^stet release\(.*\)|stet build\1 >\&2|
' > dist/readme/commands.sh
sh -e dist/readme/commands.sh > dist/readme/printed.txt

cd dist/readme
diff -u shown.txt printed.txt
awk '/^  return / { print "#include \"draft.inc\"" } { print }' example.c > examples.c

# Changes the examples' records by a sed script, and checks their exit code and all that they print.
check() {
  sed "$1" examples.c > changed.c
  cc -Wall -Wextra -Werror -fsanitize=address,undefined -fno-sanitize-recover=all -Ic \
    changed.c c/harris_rt.c c/harris_try.c c/libharris.a -pthread -o changed
  code=0
  ./changed > printed.txt 2>&1 || code=$?
  printf '%b' "$3" | diff -u - printed.txt
  test "$code" = "$2"
}

circular='s/same_as, \.object = 1003/above, .object = 1001/'
check "$circular; s/1001/1/g; s/1002/2/g" 1 'The notes have a loop\nCheck note 0\nCheck note 1\n'

# These are the other ways that a call can end. The sanitizer reports any result that isn't freed.
check '' 0 "$(cat shown.txt)\n"
check 's/\.object = 1002/.object = 9/' 1 'A record is bad\nA record is bad\n'
stopped='The call stopped: Where at the boundary\n'
check 's/harris_Relation_above/99/' 1 "$stopped$stopped"
