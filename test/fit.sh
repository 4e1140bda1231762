#!/bin/sh
# Draws long words with the built program, and has a browser measure whether they all show.
set -eu

. "$(dirname "$0")/browser.sh"

repeated() { awk 'BEGIN { for (i = 0; i < ARGV[2]; i++) printf "%s", ARGV[1] }' "$1" "$2"; }

# The words are the title, both groups' names and the unit.
draw() {
  cell=$(printf '%s' "$1" | sed 's/"/""/g')
  printf '"%s A","%s B"\n1,2\n4,3\n' "$cell" "$cell" > in.csv
  "$PROGRAM" in.csv -n 1 --title="$1" --unit="$1" >> page.html 2> summary
}

echo '<!doctype html><meta charset="utf-8">' > page.html
draw 'DO LONGER WINGS MAKE A PAPER HELICOPTER COME DOWN MORE SLOWLY?'
draw 'Do longer wings make a paper helicopter come down more slowly than short ones do?'
draw 'ЛЕТИТ ЛИ ВЕРТОЛЁТ С ДЛИННЫМИ КРЫЛЬЯМИ ДОЛЬШЕ, ЧЕМ С КОРОТКИМИ?'
for count in 5 20 35 200 1000; do draw "$(repeated W "$count")"; done

# Every character of ASCII that shows, and wide ones from elsewhere.
set -f
for character in $(awk 'BEGIN { for (i = 33; i < 127; i++) printf "%c ", i }') \
    é Ŵ Œ Ǆ Μ ω д ы ш Щ Ѽ ש س ᙱ — − ‱ ⟶ 翼 날 🚁 😴 "$(printf '\001')"; do
  draw "$(repeated "$character" 60)"
done

echo '<script>' >> page.html
checking_script >> page.html <<'END'
for (const font of ["DejaVu Sans", "Liberation Sans"]) {
  const texts = [...document.querySelectorAll("text")]
  texts.forEach(text => { text.style.fontFamily = font })
  for (const text of texts) {
    const box = text.getBBox()

    // White text only shows on its label's box, and the rest has to stay within the cards' edges.
    const room = text.matches(".white") ? text.previousSibling.getBBox() : { x: 24, width: 1152 }
    const fits = box.width > 0 && box.x >= room.x && box.x + box.width <= room.x + room.width

    // This cuts between characters, since Chromium crashes on a report with half of an emoji.
    const start = [...text.textContent].slice(0, 30).join("")
    check(fits, `${start} is ${box.width} wide in ${font}`)
  }
}
END
echo '</script>' >> page.html
expect_no_problems page.html
