#!/bin/sh
# Builds the library for C, and runs the programs in hosts/c/. It runs in the package's folder.
set -eu

stet build --lib c harris.stet -o dist/c

compile() {
  name=$1
  shift
  cc -O2 -Wall -Wextra -Werror "$@" -Idist/c "hosts/c/$name.c" \
    dist/c/harris_rt.c dist/c/harris_try.c dist/c/libharris.a -pthread -o "dist/$name"
}

compile demo
dist/demo > dist/demo.txt
diff -u hosts/c/demo.txt dist/demo.txt

compile tests -fsanitize=address,undefined -fno-sanitize-recover=all
dist/tests

compile large
dist/large 10000
