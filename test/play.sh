#!/bin/sh
# Starts the built server, opens its first screen in Chromium, and saves a picture in tmp/frames.png.
# It fails on a 500, or if the page is blank, or logs or throws an error.
# It's skipped if Chromium doesn't start. To have it fail instead, as in CI, remove --skip-without-chromium.
cd "$(dirname "$0")/.." || exit

# Chromium's helpers can still be writing to its profile after it exits. If that's the folder that's
# removed at the end, the removal fails now and then, so the profile goes in tmp/ until the next run.
if [ -z "$CHROME$CHROME_PATH" ] && command -v chromium > /dev/null; then
  rm -rf tmp/play && mkdir -p tmp/play || exit
  export CHROME="$PWD/tmp/play/chromium"
  cat > "$CHROME" << 'END'
#!/bin/sh
for arg; do
  shift
  case $arg in --user-data-dir=*) arg="--user-data-dir=${0%/*}/profile" ;; esac
  set -- "$@" "$arg"
done
exec chromium "$@"
END
  chmod +x "$CHROME"
fi

exec node "$STET_ROOT/web/browser/screenshots.mjs" --skip-without-chromium "$PROGRAM" tmp/frames.png
