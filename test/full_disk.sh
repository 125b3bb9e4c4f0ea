#!/bin/sh
# Checks the exit codes of the built program, $PROGRAM, when it can't write its output or warnings.
set -eu
. "$(dirname "$0")/helpers.sh"

[ -w /dev/full ] || { echo "there's no /dev/full" > "$SKIP_FILE"; exit 0; }

cp "$(dirname "$0")/../examples/salt-war.txt" war

for run in '0 almanac war' '1 check war' '1 find war Comet'; do
  code=0
  "$PROGRAM" ${run#* } > out 2> /dev/full || code=$?
  same "$code ${run#* }" "$run"
done

code=0
"$PROGRAM" almanac war > /dev/full 2> err || code=$?
same "$code" 2
