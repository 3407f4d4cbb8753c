#!/bin/sh
# Starts $REAL_CHROMIUM for test/play.sh, with its network service inside the main process.
# screenshots.mjs kills only that process, and then deletes the profile at once. A separate network
# process would live on for a moment and save a file there, so the deletion could fail with ENOTEMPTY.
exec "$REAL_CHROMIUM" --enable-features=NetworkServiceInProcess2 "$@"
