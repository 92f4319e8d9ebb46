#!/bin/sh
# Runs the built program, $PROGRAM, with its Python. It starts in an empty folder.
set -eu
river=$(dirname "$0")/../examples/river.txt

"$PROGRAM" text es "$river" > out
grep -qxF '  1.1 [OUTDATED] Las Partes protegerán el río.' out
grep -qxF 'Artículo 5' out

code=0
"$PROGRAM" compare "$river" > out || code=$?
test "$code" = 1
grep -qxF '  5.1 en: reference 1 is {4} in the old module, and {struck} in the new one' out
