#!/bin/sh
# Builds the library and its C caller, and tests the two together. It runs in the package's folder.
set -eu

stet build --lib c follower.stet -o dist/c
cc -O2 -Wall -Wextra -Werror -iquote dist/c hosts/c/practice.c dist/c/libfollower.a -pthread -o dist/practice
python3 -B hosts/c/test_practice.py dist/practice
