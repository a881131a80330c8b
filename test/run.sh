#!/bin/sh
# Drives the built program, $PROGRAM, in an empty folder.
set -eu

printf 'add a b\nadd b c\ncommit\nroute a c\n' | "$PROGRAM" run > out
test "$(tail -n 1 out)" = 'a -> b -> c'
