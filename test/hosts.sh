#!/bin/sh
# Builds the library for C, and runs its callers. It runs in the package's folder.
set -eu

# This isn't built in dist/, since a plain build's header calls every claim "not proved".
stet build --lib c racktables.stet -o tmp/c

compile() {
  cc -O2 -Wall -Wextra -Werror -iquote tmp/c "hosts/c/$1.c" tmp/c/libracktables.a -pthread -o "tmp/$1"
}

compile api_test
if command -v valgrind >/dev/null; then
  valgrind --quiet --leak-check=full --error-exitcode=1 tmp/api_test
else
  tmp/api_test
fi

compile long_test
tmp/long_test

compile rackpoll
compile rackpoll_fake_time
compile rackpoll_refused_send

# These tests mostly wait for rackpoll's timeouts, so their files run side by side.
runs=
for file in hosts/test_*.py; do
  python3 -B -m unittest discover -s hosts -p "${file#hosts/}" &
  runs="$runs $!"
done

status=0
for run in $runs; do wait "$run" || status=1; done
exit $status
