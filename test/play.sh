#!/bin/sh
# Starts the built server, opens its first screen in Chromium, and saves a picture in tmp/frames.png.
# It fails on a 500, or if the page is blank, or logs or throws an error.
# It's skipped if Chromium doesn't start. To have it fail instead, as in CI, remove --skip-without-chromium.
cd "$(dirname "$0")/.." || exit

# Chromium's network process can outlive it, and write to its profile while that's being deleted,
# which fails the run with ENOTEMPTY. So this has Chromium do that work in its own process.
if [ -z "$CHROME$CHROME_PATH" ] && command -v chromium >/dev/null; then
  export CHROME="$PWD/tmp/chromium"
  mkdir -p tmp || exit
  printf '#!/bin/sh\nexec chromium --enable-features=NetworkServiceInProcess2 "$@"\n' >"$CHROME" || exit
  chmod +x "$CHROME" || exit
fi

exec node "$STET_ROOT/web/browser/screenshots.mjs" --skip-without-chromium "$PROGRAM" tmp/frames.png
