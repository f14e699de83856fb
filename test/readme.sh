#!/bin/bash
# Runs README.md's example on the built server, and compares what it prints with what the page
# shows. The test runner sets PROGRAM and PORT.
set -e
readme=$(dirname "$0")/../README.md

# Prints the page's fenced blocks of that kind.
blocks() { sed -n "/^\`\`\`$1\$/,/^\`\`\`\$/{/^\`\`\`/!p}" "$readme"; }

hide_what_varies() {
  sed -E 's/[0-9]{4}-[0-9]{2}(-[0-9]{2} [0-9]{2}:[0-9]{2})?/DATE/; s/^VOUCHER( [0-9]{4}){5}$/VOUCHER/'
}

mkdir tmp
ln -s "$PROGRAM" tmp/main
blocks bash | sed "/^stet build\$/d; s/9000/$PORT/g" > example.sh

# It's run again if midnight in South Africa came in between.
until [ "$day" = "$(TZ=SAST-2 date +%F)" ]; do
  day=$(TZ=SAST-2 date +%F)
  TMPDIR=$PWD timeout 60 bash -c '. ./example.sh; wait' > printed
done

[ "$(grep -c '^OK Saved.$' printed)" = 5 ]

# The page shows all that's printed after the supplier has left.
diff <(blocks text | hide_what_varies) <(sed '1,/^OK Goodbye.$/d' printed | hide_what_varies)
