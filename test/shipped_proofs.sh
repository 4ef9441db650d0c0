#!/bin/sh
# `stet add` doesn't copy proofs/, and gives up on a long search. So only the laws, which it leaves
# behind too, may need a saved proof. For any other function, split it up or give its helpers claims.
set -eu

status=0
for file in proofs/found/*.found; do
  [ -e "$file" ] || continue
  name=$(basename "$file" | sed 's/-[0-9a-f]*\.found$//')
  if ! grep -q "fn $name(" driver/laws/*.stet; then
    echo "$name is shipped, but its proof takes a long search"
    status=1
  fi
done

exit $status
