#!/bin/sh
# Runs the tests of the page's script, which are in page/.
if ! command -v nodejs > /dev/null; then
  echo "it needs Node.js 20 or later, as the command nodejs" > "$SKIP_FILE"
  exit 0
fi

exec nodejs --test "$(dirname "$0")"/page/*.test.mjs
