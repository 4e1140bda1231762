# What the scripts on large runs ask of out.svg.

count() { grep -c "class='$1" out.svg; }

# Files each circle under a square as wide as it is, and compares it with those in the squares around.
no_circles_overlap() {
  awk -F "'" '/^<circle/ {
    x = $4; y = $6; width = 2 * $8
    if (width <= 0) exit 1
    column = int(x / width); row = int(y / width)
    for (i = column - 1; i <= column + 1; i++) for (j = row - 1; j <= row + 1; j++)
      for (k = 0; k < filed[i, j]; k++)
        if ((x - xs[i, j, k]) ^ 2 + (y - ys[i, j, k]) ^ 2 < width ^ 2 - 1e-9) exit 1
    k = filed[column, row]++; xs[column, row, k] = x; ys[column, row, k] = y
  }' out.svg
}

# The shading is drawn before the dots.
just_red_dots_are_shaded() {
  awk -F "'" '/class=.zone/ { zones++; from[zones] = $(NF - 7); to[zones] = $(NF - 7) + $(NF - 3) }
  /^<circle/ {
    shaded = 0
    for (i = 1; i <= zones; i++) if (from[i] < $4 && $4 < to[i]) shaded = 1
    if (shaded != ($2 ~ /extreme/)) exit 1
  }' out.svg
}
