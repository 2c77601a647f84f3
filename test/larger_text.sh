#!/bin/sh
# A page test can't set the browser's default text size. So this runs the tests that are about it
# again, in a Chromium that has that setting at each of the sizes given, or else at 20 and 24.
set -eu
tests=site/src/layout.tests
chromium=${CHROME:-${CHROME_PATH:-$(command -v chromium)}}
folder=$(mktemp -d)
trap 'rm -r "$folder"' EXIT

try_size() {
  export CHROME="$folder/chromium-$1"
  cat > "$CHROME" <<END
#!/bin/sh
for argument; do
  case \$argument in --user-data-dir=*)
    profile=\${argument#*=}/Default
    mkdir -p "\$profile"
    echo '{"webkit": {"webprefs": {"default_font_size": $1}}}' > "\$profile/Preferences"
  esac
done
exec "$chromium" "\$@"
END
  chmod +x "$CHROME"
  echo "With a default text size of $1:"
  stet test $tests --only "at any text size"

  # If this one still passes, the setting didn't reach the page, and the other showed nothing.
  if ! stet test $tests --only "at the usual text size" 2>&1 | grep -q "1 failed"; then
    echo "The dashboard's text didn't grow."
    exit 1
  fi
}

jobs= status=0
for size in ${*:-20 24}; do
  try_size "$size" > "$folder/$size.log" 2>&1 &
  jobs="$jobs $!"
done
for job in $jobs; do wait "$job" || status=1; done
cat "$folder"/*.log
exit $status
