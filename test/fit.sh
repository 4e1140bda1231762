#!/bin/sh
# Draws long words with the built program, and has a browser measure whether they all show.
set -eu

if ! command -v chromium > /dev/null; then
  echo "chromium isn't installed" > "$SKIP_FILE"
  exit 0
fi

repeated() { awk 'BEGIN { for (i = 0; i < ARGV[2]; i++) printf "%s", ARGV[1] }' "$1" "$2"; }

# The words are the title, both groups' names and the unit.
draw() {
  cell=$(printf '%s' "$1" | sed 's/"/""/g')
  printf '"%s A","%s B"\n1,2\n4,3\n' "$cell" "$cell" > in.csv
  "$PROGRAM" in.csv -n 1 --title="$1" --unit="$1" >> page.html 2> summary
}

echo '<!doctype html><meta charset="utf-8">' > page.html
draw 'DO LONGER WINGS MAKE A PAPER HELICOPTER COME DOWN MORE SLOWLY?'
draw 'Do longer wings make a paper helicopter come down more slowly than short ones do?'
draw 'ЛЕТИТ ЛИ ВЕРТОЛЁТ С ДЛИННЫМИ КРЫЛЬЯМИ ДОЛЬШЕ, ЧЕМ С КОРОТКИМИ?'
for count in 5 20 35 200 1000; do draw "$(repeated W "$count")"; done

# Every character of ASCII that shows, and wide ones from elsewhere.
set -f
for character in $(awk 'BEGIN { for (i = 33; i < 127; i++) printf "%c ", i }') \
    é Ŵ Œ Ǆ Μ ω д ы ш Щ Ѽ ש س ᙱ — − ‱ ⟶ 翼 날 🚁 😴 "$(printf '\001')"; do
  draw "$(repeated "$character" 60)"
done

cat >> page.html <<'END'
<script>
const problems = new Set()
for (const font of ["DejaVu Sans", "Liberation Sans"]) {
  const texts = [...document.querySelectorAll("text")]
  texts.forEach(text => { text.style.fontFamily = font })
  for (const text of texts) {
    const box = text.getBBox()

    // White text only shows on its label's box, and the rest has to stay within the cards' edges.
    const room = text.matches(".white") ? text.previousSibling.getBBox() : { x: 24, width: 1152 }
    if (!(box.width > 0 && box.x >= room.x && box.x + box.width <= room.x + room.width)) {
      problems.add(`${text.textContent.slice(0, 30)} is ${box.width} wide in ${font}`)
    }
  }
}

document.documentElement.replaceChildren("problems: [" + [...problems].join("; ") + "]")
</script>
END

timeout 50 chromium --headless --no-sandbox --user-data-dir="$PWD/profile" --dump-dom page.html \
  > report 2> browser.log
grep -qF 'problems: []' report || { head -c 2000 report browser.log; exit 1; }
