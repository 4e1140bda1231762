#!/bin/sh
# Draws long words with the built program, and has a browser measure whether they all show.
set -eu

if ! command -v chromium > /dev/null; then
  echo "chromium isn't installed" > "$SKIP_FILE"
  exit 0
fi

repeated() { awk 'BEGIN { for (i = 0; i < ARGV[2]; i++) printf "%s", ARGV[1] }' "$1" "$2"; }

draw() {
  printf 'A,B\n1,2\n4,3\n' | "$PROGRAM" -n 1 --title="$1" >> page.html 2> summary
}

echo '<!doctype html><meta charset="utf-8">' > page.html
draw 'DO LONGER WINGS MAKE A PAPER HELICOPTER COME DOWN MORE SLOWLY?'
draw "$(repeated W 60)"

cat >> page.html <<'END'
<script>
const problems = new Set()
for (const font of ["DejaVu Sans", "Liberation Sans"]) {
  const texts = [...document.querySelectorAll("text")]
  texts.forEach(text => { text.style.fontFamily = font })
  for (const text of texts) {
    const box = text.getBBox()
    if (!(box.width > 0 && box.x >= 0 && box.x + box.width <= 1200)) {
      problems.add(`${text.textContent.slice(0, 30)} is ${box.width} wide in ${font}`)
    }
  }
}

document.documentElement.replaceChildren("problems: [" + [...problems].join("; ") + "]")
</script>
END

timeout 50 chromium --headless --no-sandbox --user-data-dir="$PWD/profile" --dump-dom page.html \
  > report 2> browser.log
grep -qF 'problems: []' report || { head -c 2000 report browser.log; exit 1; }
