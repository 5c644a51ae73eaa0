#!/bin/sh
# Builds the library for C, and runs its C callers. It runs in the package's folder.
set -e

stet build --lib c breakers.stet -o dist/c

compile() {
  cc -O1 -g -Wall -Wextra -Werror -fsanitize=address,undefined -fno-sanitize-recover=all \
    -iquote dist/c "hosts/c/$1.c" dist/c/breakers_rt.c dist/c/libbreakers.a -pthread -o "dist/$1"
}

compile tests
dist/tests

compile trainer
dist/trainer >dist/trainer.txt
diff hosts/c/trainer.txt dist/trainer.txt

compile storm
dist/storm 40
dist/storm 20 earth
