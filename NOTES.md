# Notes

## Open questions
None.

## Rules that must always hold
1. A speed is credited or blamed only if the card really tried it, whatever the sizes of the frames.
2. Every retry chain ends with a try at the most robust speed.
3. Probing never takes more than its share of a home's airtime.
4. A frame that a home has acknowledged is never sent again. It counts as acknowledged only once a report that names it is accepted.
5. No frame is sent beyond the receiver's window. That goes by the window that the home has when the burst starts.
6. A burst never holds the air for longer than the time limit, even if it needs every retry.
7. No frame is lost: it stays queued until the home acknowledges it, or the caller resets the home. It's never given up on.
8. The caller is told of just the frames that left a queue, and whose they were, since it frees their payloads.
9. The work for each burst is bounded on average, however many homes there are, within README.md's bound for one call. Only adding a home allocates.
10. A report on one burst never frees a frame or judges a speed for another burst on that card, with a Driver or without one. So no burst starts without the card's one numbering of bursts, and neither that nor a Driver can be copied.
11. Two homes that stay busy and aren't silent get airtime in proportion to their weights, within README.md's allowance, however long they run and whatever the card reports.
12. No home with a frame waits for ever, whatever the others do.
13. No air is wasted: a turn sends one burst whenever any home has a frame.
14. Setting a window costs a home none of its statistics or learning, and changes no other home.
15. Setting a window, however often, doesn't change the share of the air of a busy home that isn't silent.
16. No window that a home announces stops the program, when it's taken as README.md shows.
17. While a home that isn't silent is busy, the silent homes never hold the air for longer than 16 ms and one more burst.

## Other rules
- A card has one Driver for its whole life, or else one `BurstIds` for all of its Homes. Home ids, burst ids and reports mean nothing to another Driver, and it's the caller's job to keep two Drivers' homes apart.
- A `Card` only polls. A card that has to wait is driven through Homes.
- The speeds are the eight of single-stream 802.11n, from 6.5 to 65 Mbit/s, and the slowest is the most robust.
- A frame's payload is 1 to 2,304 bytes. Frames are numbered from 0 for each home, and numbers never wrap.
- `enqueue` refuses a frame beyond the home's window, counting from the oldest missing frame.
- A home's window can be set at any time, from 1 to 64, and applies from that moment. The home keeps its other settings, its frames and their numbers. In a Driver it keeps its weight, its balance and its place in the order of turns, and stays silent if it was.
- A burst that's in flight when its window shrinks stays in flight, and its report is accepted.
- Frames that a smaller window leaves outside stay queued, and aren't sent until it reaches them. Meanwhile `room()` is 0, and a bitmap may still acknowledge those that were sent before.
- A new home starts at the slowest speed, and gets faster only by probing.
- A speed is judged by its bit rate times its success, which is a moving average of the share of bytes on the air that arrived. So a frame counts by its length, with its framing. The speed's `sent` and `arrived` count frames.
- The usual chain is two tries at the speed that delivers the most, one at the best slower speed, one at a still slower speed that delivers 90% of its bytes, and one at the most robust. The most robust fills any stage that has no such speed.
- A burst takes the oldest missing frames in order, and stops at the first that doesn't fit or is beyond the window.
- A probe is up to four queued frames, with one try at the probed speed and then the best, the second and the most robust. Only that first try counts as probing, and it counts even if the burst is canceled.
- The speeds that could beat the best take turns at being probed, with the two just below it unless one is the most robust. Unused probing time is saved only up to about 12 ms.
- An unanswered try blames its speed for every frame in the burst. The last try is credited with those of the burst's frames that are in the bitmap, since the card can't say which try carried them.
- A speed's past counts for at most 64 frames of its mean length in its average, and for half as many after each 100 ms of the home's airtime in which it wasn't tried. Nothing ages while a home is idle.
- A bitmap may acknowledge frames of earlier bursts. A report is refused if it's about another burst, has more attempts than the chain allowed, or acknowledges a frame that wasn't sent. The Driver then cancels the burst, keeps its frames and fails with `CardFault`.
- A late report, on a burst that was canceled, is refused. So the frames that it names are sent again, even though they arrived.
- After an unanswered burst, a home gets one frame a burst and no probes until it answers.
- Resetting a home drops its queue, which is handed back, along with its statistics and all that was learned. Its receiver has to start again too. It keeps its weight and its balance.
- The simulated card loses each frame by its own length on the air, with the chance that `Link.chance` gives.
- Only the simulated card's last report for a home can be discarded. To do that twice, before any report, or after one with no answer changes nothing.
- A simulated receiver whose window is set keeps its link and all that it has received, even beyond the new window.

### Sharing the air
- A home in a Driver has a weight from 1 to 16, and 1 by default. Changing it changes nothing else, not even the home's balance.
- A home is busy if it has a frame queued when a turn is asked for. It's silent from its fourth unanswered burst in a row until it answers or is reset.
- A burst counts by what its home was when it was sent. So a home pays for its own fourth unanswered burst, and the silent homes' tenth pays for the one that it answers.
- A burst counts for the airtime of all its reported tries, probes included. If its report is refused or has no tries, it counts as if it had used every retry. The home's statistics don't count that.
- Each home has a balance of airtime, which pays for its bursts. It starts at 16 ms, and never holds more. **A home has been taking more than its share if its balance is below zero,** and then it's in debt.
- Busy homes that aren't silent or in debt take turns, a burst each. When all are in debt, a new round begins, which pays every home 1 ms for each unit of its weight, even if it's idle or silent.
- A home is light if a frame is queued for it while its queue is empty and it isn't in debt. Light homes go before all others, for one burst each, in the order that those frames were queued. Silent homes that are due come afterward.
- A home that has just been added is light with its first frame. So adding a home with a frame before every turn holds up the busy homes for as long as you keep adding them.
- While a home that isn't silent is busy, the silent homes get a tenth of the air between them, in turn, a burst each. They're due a burst whenever they've had less. Those bursts cost their own balances nothing, and the tenth isn't saved up while no home is silent.
- The silent homes save up at most 16 ms of their own airtime between them, which takes 144 ms of the others'. Whatever more they'd be due is forgotten.
- Nobody owes for air that nobody else wanted. If a home has a turn while no other is busy, except silent ones that aren't due, as many rounds pass as its balance has room for. If a silent home has one while only silent homes are busy, it puts them no further in debt, and a round passes for each ms of it, rounded up.
- The driver has no clock, so no debt is paid off while every home is idle.
