#!/bin/sh
# Drives the built program, $PROGRAM, in an empty folder.
set -eu

"$PROGRAM" init db
printf 'add a b\nadd b c\ncommit\nroute a c\n' | "$PROGRAM" run db > out
test "$(tail -n 1 out)" = 'a -> b -> c'
