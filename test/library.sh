#!/bin/sh
# Runs the library's tests in C.
. test/helpers.sh
build tests

check "hosts/c/tests.c passes"
tests
