#!/bin/sh
# Gives the built program, $PROGRAM, a line that's too long to parse. The file is nearly all a hole,
# so it takes no room on the disk.
set -eu

echo çay,simit > baskets
if ! truncate -s 4100M baskets; then
  echo "it needs a sparse file of over 4 GB" > "$SKIP_FILE"
  exit 0
fi

code=0
"$PROGRAM" baskets > out 2> err || code=$?
rm baskets
echo "exit code $code: $(cat err)"
[ "$code" -eq 1 ]
[ ! -s out ]
[ "$(cat err)" = "bought-together: baskets: a line is longer than 4 GB" ]
