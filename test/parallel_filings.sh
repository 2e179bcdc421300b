#!/bin/sh
# Checks, in real time, that the built program waits for its filings side by side.
set -eu

echo consignment,product,origin,quantity,value,needs_license > manifest
echo consignment,answer,delay_ms,note > answers
printf 'license,products,origins,quantity,expires\nL,TEA,IN,100,9999-12-31\n' > licenses

# The first hundred take the whole license and are rejected, which lets in the second hundred.
for number in $(seq 200); do
  echo "C$number,TEA,IN,1,1.00,yes" >> manifest
  if [ "$number" -le 100 ]; then answer=reject; else answer=accept; fi
  echo "C$number,$answer,500," >> answers
done

# One at a time, they would take 100 s.
code=0
"$PROGRAM" manifest licenses --answers answers --jobs 100 --deadline 20s > report || code=$?
cat report
[ "$code" = 1 ]
grep -q '^Cleared 100 of 200 consignments' report
grep -Eq '^L +100 +100 +0 +0 ' report
