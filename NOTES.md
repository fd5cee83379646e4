# Notes

## Rules that must always hold
1. A speed is credited or blamed only if the card really tried it.
2. Every retry chain ends with a try at the most robust speed.
3. Probing never takes more than its share of a home's airtime.
4. A frame that a home has acknowledged is never sent again. It counts as acknowledged only once a report that names it is accepted. A late report, on a burst that was canceled, is refused, so its frames are sent again even though they arrived.
5. No frame is sent beyond the window that its home has when the burst starts.
6. A burst never holds the air for longer than the time limit, even if it needs every retry.
7. No frame is lost or given up on. It stays queued until the home acknowledges it, or the caller resets the home.
8. The caller is told of just the frames that left a queue, and whose they were, since it frees their payloads.
9. The work for each burst is bounded on average, however many homes there are, within README.md's bound for one call. Only adding a home allocates.
10. A report on one burst never frees a frame or judges a speed for another burst on that card, with a Driver or without one. So no burst starts without the card's one numbering of bursts, and neither that nor a Driver can be copied.
11. Two homes that stay busy get airtime in proportion to their weights, within README.md's allowance, however long they run, whatever the card reports and however often their windows are set.
12. No home with a frame waits for ever, whatever the others do.
13. No air is wasted: a turn sends one burst whenever any home has a frame.
14. A window can be set at any time, applies from that moment, and changes nothing else. The home keeps its frames and their numbers, any burst in flight, its other settings, its statistics and all that it has learned. In a Driver it keeps its weight, its balance and its place in the order of turns, and stays silent if it was. No other home changes.
15. No window that a home announces stops the program, when it's taken as README.md shows.
16. While any home is busy, the silent homes never hold the air for longer than 16 ms and one more burst. They save up at most 16 ms between them, which takes 144 ms of the busy homes' airtime, and whatever more they'd be due is forgotten.

## Other rules

### Frames and reports
- A burst takes the oldest missing frames in order, and stops at the first that doesn't fit or is beyond the window.
- Frames that a smaller window leaves outside wait until it reaches them, and meanwhile `room()` is 0.
- After an unanswered burst, a home gets one frame a burst and no probes until it answers.
- A report is refused if it's about another burst, has more attempts than the chain allowed, or acknowledges a frame that wasn't sent.
- A home that's reset starts again from frame 0, so its receiver has to start again too.

### Speeds
- The speeds are the eight of single-stream 802.11n, from 6.5 to 65 Mbit/s, and the slowest is the most robust.
- A new home starts at the slowest speed, and gets faster only by probing.
- The usual chain is two tries at the speed that delivers the most, one at the best slower speed, one at a still slower speed that delivers 90% of its bytes, and one at the most robust. The most robust fills any stage that has no such speed.
- A probe is up to four queued frames, with one try at the probed speed and then the best, the second and the most robust. That first try counts as probing even if the burst is canceled.
- The speeds that could beat the best take turns at being probed, with the two just below it unless one is the most robust. Unused probing time is saved only up to about 12 ms.
- In a speed's moving average, a frame counts by its length with its framing. The past counts for at most 64 frames of its mean length, and for half as many after each 100 ms of the home's airtime in which that speed wasn't tried. Nothing ages while a home is idle.

### Sharing the air
- Whether a home is idle, busy or silent goes by its queue at the moment that a turn is asked for.
- A burst counts for the airtime of all its reported tries, probes included. The home's statistics leave out one that only counts as if it had used every retry.
- A burst is paid for by what its home was when it was sent. So a home pays for its own fourth unanswered burst, and the silent homes' tenth pays for the one that it answers.
- Each home has a balance of airtime, which pays for its bursts. It starts at 16 ms, and never holds more. A home has been taking more than its share if its balance is below zero, and then it's in debt.
- Busy homes that aren't in debt take turns, a burst each. When all are in debt, a new round begins, which pays every home 1 ms for each unit of its weight, even if it's idle or silent.
- A home is light if a frame is queued for it while it's idle and isn't in debt. Light homes go before all others, for one burst each, in the order that those frames were queued. Silent homes that are due come afterward.
- A home that has just been added is light with its first frame. So adding a home with a frame before every turn holds up the other homes for as long as you keep adding them.
- The silent homes are due a burst whenever they've had less than their tenth, and take those in turn. Such a burst costs its home's balance nothing, and the tenth isn't saved up while no home is silent.
- Nobody owes for air that nobody else wanted. If a home has a turn while no other is busy and no silent one is due, as many rounds pass as its balance has room for. If a silent home has one while no home is busy, it puts the silent homes no further in debt, and a round passes for each ms of it, rounded up.
- The driver has no clock, so no debt is paid off while every home is idle.

### The simulated card
- A frame arrives with the chance that `Link.chance` gives for its length on the air.
- Only its last report for a home can be discarded. To do that twice, before any report, or after one with no answer changes nothing.
