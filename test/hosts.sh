#!/bin/sh
# Builds the library for C, and runs its callers. It runs in the package's folder.
set -eu

stet build --lib c racktables.stet -o dist/c

compile() {
  cc -O2 -Wall -Wextra -Werror -iquote dist/c "hosts/c/$1.c" dist/c/libracktables.a -pthread -o "dist/$1"
}

compile api_test
if command -v valgrind >/dev/null; then
  valgrind --quiet --leak-check=full --error-exitcode=1 dist/api_test
else
  dist/api_test
fi

compile rackpoll
python3 -B -m unittest discover -s hosts
