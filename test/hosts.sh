#!/bin/sh
# Builds the library and its C caller, and tests the two together. It runs in the package's folder.
set -eu

stet build --lib c follower.stet -o dist/c
cc -O2 -Wall -Wextra -Werror -iquote dist/c hosts/c/practice.c dist/c/libfollower.a -pthread -o dist/practice

# README.md's C example has to run as shown.
sed -n '/^```c$/,/^```$/p' README.md | grep -v '^```' > dist/example.c
cc -O2 -Wall -Wextra -Werror -iquote dist/c dist/example.c dist/c/libfollower.a -pthread -o dist/example
[ "$(dist/example)" = "bar 1: 1 omitted" ]

python3 -B hosts/c/test_practice.py dist/practice
