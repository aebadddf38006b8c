#!/bin/sh
# Starts Chromium for test/play.sh, with its network service inside the browser's own process.
# As a separate process, that service outlives the browser and saves "Network Persistent State"
# while the profile is being removed, which fails the script with ENOTEMPTY.
exec "$REAL_CHROMIUM" "$@" --enable-features=NetworkServiceInProcess2
