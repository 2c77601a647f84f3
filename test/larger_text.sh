#!/bin/sh
# A page test can't set the browser's default text size. So this runs the tests that are about it
# again, in a Chromium that has that setting at each of the sizes given, or else at 20 and 24.
set -eu
tests=site/src/panels/dashboard.tests
real=${CHROME:-${CHROME_PATH:-$(command -v chromium)}}
folder=$(mktemp -d)
trap 'rm -r "$folder"' EXIT
export CHROME="$folder/chromium"

for size in ${*:-20 24}; do
  cat > "$CHROME" <<END
#!/bin/sh
for argument; do
  case \$argument in --user-data-dir=*) profile=\${argument#*=}/Default ;; esac
done
if [ -n "\$profile" ]; then
  mkdir -p "\$profile"
  echo '{"webkit": {"webprefs": {"default_font_size": $size}}}' > "\$profile/Preferences"
fi
exec "$real" "\$@"
END
  chmod +x "$CHROME"
  echo "With a default text size of $size:"
  stet test $tests --only "at any text size"

  # If this one still passes, the setting didn't reach the page, and the others showed nothing.
  if ! stet test $tests --only "at the usual text size" 2>&1 | grep -q "1 failed"; then
    echo "The dashboard's text didn't grow."
    exit 1
  fi
done
