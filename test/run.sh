#!/bin/sh
# Runs the built program, $PROGRAM, with its Python. It starts in an empty folder.
set -eu
river=$(dirname "$0")/../examples/river.txt

"$PROGRAM" text es "$river" > out
grep -qxF '  1.1 [OUTDATED] Las Partes protegerán el río.' out
grep -qxF 'Artículo 5' out
