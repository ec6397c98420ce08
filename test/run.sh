#!/bin/sh
# Tries the built program, $PROGRAM. It runs in an empty folder.
set -e

printf 'part 十\nstroke 0,50 100,50\nstroke 50,0 50,100\n' > parts
printf '3 px\n .██ .\n██████\n .██ .\n' > expected
"$PROGRAM" show 十 parts --size 3 > out
diff expected out

"$PROGRAM" --help | grep -q usage
