#!/bin/sh
# Uses the package from a project of its own, as README.md says to.
set -eu
package=$PWD
project=$(mktemp -d)
trap 'rm -rf "$project"' EXIT
cd "$project"
cp "$package/package.stet" .
stet add "$package" village/ratepicker

# Prints the README's Nth program.
example() {
  awk -v n="$1" '/^```/ { on = ($0 == "```stet" && ++seen == n); next } on' "$package/README.md"
}

# prints N OUTPUT
prints() {
  example "$1" >main.stet
  stet run main.stet >printed
  printf '%s\n' "$2" | diff - printed

  # Callers copy the examples, so none may leave a window to be checked by a guard, which panics.
  stet check -v main.stet >said 2>&1
  if grep WindowSize said; then exit 1; fi
}

# refused EDIT ERROR: the example of two Homes doesn't compile after this edit.
refused() {
  example 2 | sed "$1" >main.stet
  if stet check main.stet >said 2>&1 || ! grep -q "error: $2" said; then
    echo "expected the error $2 after $1"
    cat said
    exit 1
  fi
}

prints 1 "5000 frames delivered, now at 39000 kbit/s"
prints 2 "refused: the report isn't about the burst that's in flight
the clinic got frames [0]"
prints 3 "room for 0
20 received, room for 4"
prints 4 "clinic 4, house 2"

# No burst starts without the card's numbering, with a throwaway one, or with a copy of it.
refused 's/start_burst(edit ids)/start_burst()/' arg-count
refused 's/start_burst(edit ids)/start_burst(0)/' missing-edit
refused 's/start_burst(edit ids)/start_burst(edit BurstIds())/' not-a-place
refused 's/school = Home()/twin = ids, &/; /second =/s/edit ids/edit twin/' use-after-move

# The third example's ways of taking an announcement are safe with numbers that come at run time.
example 3 >main.stet
cp "$package/test/announcements.tests.in" main.tests
stet test main.tests
