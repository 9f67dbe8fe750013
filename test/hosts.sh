#!/bin/sh
set -eu
# Builds the library for C, and runs the programs in hosts/c against it.

stet build --lib c reservoir.stet -o dist/c

compile() {
  cc -O2 -Wall -Wextra -Werror -iquote dist/c "hosts/c/$1.c" dist/c/libreservoir.a -pthread -o "dist/$1"
}

compile tests
dist/tests
