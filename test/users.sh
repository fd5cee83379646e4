#!/bin/sh
# Uses the package from a project of its own, as README.md says to.
set -eu
package=$PWD
project=$(mktemp -d)
trap 'rm -rf "$project"' EXIT
cd "$project"
cp "$package/package.stet" .
stet add "$package" village/ratepicker

# Prints the block of README.md that has this mark.
block() {
  awk -v mark="$1" '/^```/ { on = ($2 == mark); next } on' "$package/README.md"
}

example() { block "example=$1"; }

# runs_as_shown NAME: the example prints what README.md says.
runs_as_shown() {
  example "$1" >main.stet
  stet run main.stet >printed
  block "output=$1" | diff - printed

  # Callers copy the examples, so none may leave a window to be checked by a guard, which panics.
  stet check -v main.stet >said 2>&1
  if grep WindowSize said; then exit 1; fi
}

# refused NAME EDIT ERROR: the example doesn't compile after this edit.
refused() {
  example "$1" | sed "$2" >main.stet
  if stet check main.stet >said 2>&1 || ! grep -q "error: $3" said; then
    echo "expected the error $3 after $2"
    cat said
    exit 1
  fi
}

# stops NAME EDIT WHY: after this edit, the example builds, and then panics for this reason.
stops() {
  example "$1" | sed "$2" >main.stet
  if stet run main.stet >said 2>&1 || ! grep -q "$3" said; then
    echo "expected a panic for $3 after $2"
    cat said
    exit 1
  fi
}

for name in driver announcements weights interrupts timeout; do
  runs_as_shown $name
done

# The card still catches a resend of an earlier report's frame, or of any frame if it isn't told.
stops timeout 's/school, again)/school, first)/' resent_after_acknowledgment
stops timeout '/discard_report/d' resent_after_acknowledgment

# Each of the card's calls stops the program if it's for a home that isn't connected.
for call in \
  'card.set_link(stranger, Link { snr_db: 9.0 })' \
  'card.set_window(stranger, 4)' \
  'card.discard_report(stranger)' \
  '_ = card.received(stranger)' \
  '_ = send(edit card, stranger, first)'
do
  stops timeout "s/^  first = .*/&\n  stranger = HomeId(1)\n  $call/" "that home isn't connected"
done

# No burst starts without the card's numbering, with a throwaway one, or with a copy of it.
refused interrupts 's/start_burst(edit ids)/start_burst()/' arg-count
refused interrupts 's/start_burst(edit ids)/start_burst(0)/' missing-edit
refused interrupts 's/start_burst(edit ids)/start_burst(edit BurstIds())/' not-a-place
refused interrupts 's/school = Home()/twin = ids, &/; /second =/s/edit ids/edit twin/' use-after-move

# A Driver can't be saved and gone back to, since it would give out the same ids again.
refused driver 's/^  loop {/  saved = driver\n&/; s/^  home = /  driver = saved\n&/' borrow-conflict
refused driver 's/^  loop {/  saved = [driver]\n&/' use-after-move
refused driver 's/^  loop {/  saved = copy driver\n&/' unmet-trait

# One of its homes can still be copied, to keep its statistics.
cat >main.stet <<'END'
import village/ratepicker { Card, Driver }
import village/ratepicker/simulated { Link, SimulatedCard }

fn main() {
  var driver = Driver(), card = SimulatedCard(seed: 1)
  school = driver.add_home()
  card.connect(school, Link { snr_db: 28.0 })
  _ = driver.enqueue(school, 1500)
  before = copy driver.home(school)
  _ = with Card = edit card { driver.serve_next() }
  after = driver.home(school)
  Console.print("{before.totals == after.totals} {before.totals.bursts} {after.totals.bursts}")
}
END
test "$(stet run main.stet)" = "false 0 1"

# README.md's ways of taking an announcement are safe with numbers that come at run time.
example announcements >main.stet
cp "$package/test/announcements.tests.in" main.tests
stet test main.tests
