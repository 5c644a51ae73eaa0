#!/bin/sh
# Builds the library for C, and runs its C callers. It runs in the package's folder.
set -e

stet build --lib c breakers.stet -o dist/c

compile() {
  cc -O1 -g -Wall -Wextra -Werror -fsanitize=address,undefined -fno-sanitize-recover=all \
    -iquote dist/c -iquote hosts/c "$1" dist/c/breakers_rt.c dist/c/libbreakers.a -pthread \
    -o "dist/$(basename "$1" .c)"
}

compile hosts/c/tests.c
dist/tests

compile hosts/c/trainer.c
dist/trainer >dist/trainer.txt
diff hosts/c/trainer.txt dist/trainer.txt

compile hosts/c/storm.c
dist/storm 40
dist/storm 20 earth

# README.md's example has to print what it says.
readme_block() { sed -n '/^```'"$1"'$/,/^```$/p' README.md | sed '1d;$d'; }
readme_block c >dist/lesson.c
compile dist/lesson.c
dist/lesson >dist/lesson.txt
readme_block text | diff - dist/lesson.txt
