#!/bin/sh
# Builds the library and the C caller, and runs the caller's tests. It runs in the package's folder.
set -eu

stet build --lib c punctuate.stet -o dist/c
cc -O2 -Wall -Wextra -Werror -iquote dist/c hosts/c/export.c dist/c/libpunctuate.a -o dist/export
EXPORT=dist/export python3 -B -m unittest discover -s hosts/c
