#!/bin/sh
# Tries README.md's example on the built program, $PROGRAM, and then an output that fails.
set -eu

"$PROGRAM" init net
"$PROGRAM" run net > out <<END
add branch hub
add hub dc1
add dc1 dc2
add dc2 dc1
add branch dc2
commit
END
test "$(tail -n 1 out)" = 'commit 1: links +5 -0, pairs +7 -0, pairs doubted 0, sources rebuilt 4'

{
  "$PROGRAM" route net branch dc1
  "$PROGRAM" remove net hub dc1
  "$PROGRAM" route net branch dc1
} > out
diff - out <<END
branch -> hub -> dc1
lost hub dc1
lost hub dc2
commit 2: links +0 -1, pairs +0 -2, pairs doubted 1, sources rebuilt 1
branch -> dc2 -> dc1
END

code=0
"$PROGRAM" add net hub dc1 > /dev/full 2> err || code=$?
test "$code" = 3
grep -q 'commit 3 was saved.*`reach report net 3`' err
"$PROGRAM" report net 3 > out
diff - out <<END
gained hub dc1
gained hub dc2
commit 3: links +1 -0, pairs +2 -0
END
test "$("$PROGRAM" route net hub dc1)" = 'hub -> dc1'

# A rehearsal whose output fails mustn't say that it saved anything.
code=0
printf 'add dc1 hub\ncommit\n' | "$PROGRAM" try net > /dev/full 2> err || code=$?
test "$code" = 3
test "$(grep -c saved err)" = 0
