#!/bin/sh
# Starts the built server, opens its first screen in Chromium, and saves a picture in tmp/frames.png.
# It fails on a 500, or if the page is blank, or logs or throws an error.
# It's skipped if Chromium doesn't start. To have it fail instead, as in CI, remove --skip-without-chromium.
cd "$(dirname "$0")/.." || exit

# On a busy machine, removing Chromium's profile afterwards often fails with ENOTEMPTY. So this takes
# turns with the other scripts, by a lock on this file that they share in built_server.py.
exec 9< test/play.sh
python3 -c 'import fcntl; fcntl.flock(9, fcntl.LOCK_EX)' || exit

exec node "$STET_ROOT/web/browser/screenshots.mjs" --skip-without-chromium "$PROGRAM" tmp/frames.png
