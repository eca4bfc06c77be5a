#!/bin/sh
# Runs the upload page's own script against the built server.
if ! command -v nodejs > /dev/null; then
  echo "it needs Node.js 20 or later, as the command nodejs" > "$SKIP_FILE"
  exit 0
fi

nodejs "$(dirname "$0")/page_steps.mjs" && nodejs "$(dirname "$0")/page_walks.mjs"
