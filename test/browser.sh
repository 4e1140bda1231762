# What the scripts that use a browser share. Where Chromium is missing, this skips them.

if ! command -v chromium > /dev/null; then
  echo "chromium isn't installed" > "$SKIP_FILE"
  exit 0
fi

# Prints the JavaScript on standard input as a page's script. It calls `check` for each rule, and
# the page is then replaced by a report of those that didn't hold.
checking_script() {
  echo 'const problems = new Set()'
  echo 'const check = (holds, rule) => holds || problems.add(rule)'
  cat
  echo 'document.documentElement.replaceChildren("problems: [" + [...problems].join("; ") + "]")'
}

# Opens a page that has such a script, and fails unless it reports no problems.
expect_no_problems() {
  timeout 50 chromium --headless --no-sandbox --user-data-dir="$PWD/profile" --dump-dom "$1" \
    > report 2> browser.log
  grep -qF 'problems: []' report || { head -c 2000 report browser.log; exit 1; }
}

# Runs the JavaScript on standard input inside out.svg, where it can also use `seek` and `inView`.
check_animation() {
  {
    sed '$d' out.svg
    cat <<'END'
<script><![CDATA[
const animations = document.getAnimations()
const seek = time => animations.forEach(each => { each.pause(); each.currentTime = time })
const inView = selector =>
  [...document.querySelectorAll(selector)].filter(it => getComputedStyle(it).visibility == "visible")
END
    checking_script
    echo ']]></script></svg>'
  } > played.svg
  expect_no_problems played.svg
}
