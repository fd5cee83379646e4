# Notes

## Rules that must always hold
1. A speed is credited or blamed only if the card really tried it, whatever the sizes of the frames.
2. Every retry chain ends with a try at the most robust speed.
3. Probing never takes more than its share of a home's airtime.
4. A frame that a home has acknowledged is never sent again.
5. No frame is sent beyond the receiver's window.
6. A burst never holds the air for longer than the time limit, even if it needs every retry.
7. No frame is lost: it stays queued until the home acknowledges it, or the caller resets the home. It's never given up on.
8. The caller is told of just the frames that left a queue, and whose they were, since it frees their payloads.
9. The work for each burst is bounded on average, however many homes there are, within README.md's bound for one call. Only adding a home allocates.
10. A report on one burst never frees a frame or judges a speed for another burst on that card, with a Driver or without one. So no burst starts without the card's one numbering of bursts.

## Other rules
- A card has one Driver for its whole life, or else one `BurstIds` for all of its Homes. Home ids, burst ids and reports mean nothing to another Driver.
- A `Card` only polls. A card that has to wait is driven through Homes.
- The speeds are the eight of single-stream 802.11n, from 6.5 to 65 Mbit/s, and the slowest is the most robust.
- A frame's payload is 1 to 2,304 bytes. Frames are numbered from 0 for each home, and numbers never wrap.
- A home's queue is as long as its receiver's window, counting from the oldest missing frame. `enqueue` refuses a frame beyond that.
- A new home starts at the slowest speed, and gets faster only by probing.
- A speed is judged by its bit rate times its success, which is a moving average of the share of bytes on the air that arrived. So a frame counts by its length, with its framing. The speed's `sent` and `arrived` count frames.
- The usual chain is two tries at the speed that delivers the most, one at the best slower speed, one at a still slower speed that delivers 90% of its bytes, and one at the most robust. The most robust fills any stage that has no such speed.
- A burst takes the oldest missing frames in order, and stops at the first that doesn't fit.
- A probe is up to four queued frames, with one try at the probed speed and then the best, the second and the most robust. Only that first try counts as probing, and it counts even if the burst is canceled.
- The speeds that could beat the best take turns at being probed, with the two just below it unless one is the most robust. Unused probing time is saved only up to about 12 ms.
- An unanswered try blames its speed for every frame in the burst. The last try is credited with those of the burst's frames that are in the bitmap, since the card can't say which try carried them.
- A speed's past counts for at most 64 frames of its mean length in its average, and for half as many after each 100 ms of the home's airtime in which it wasn't tried. Nothing ages while a home is idle.
- A bitmap may acknowledge frames of earlier bursts. A report is refused if it's about another burst, has more attempts than the chain allowed, or acknowledges a frame that wasn't sent. The Driver then cancels the burst, keeps its frames and fails with `CardFault`.
- Busy homes take turns, a burst at a time. After an unanswered burst, a home gets one frame a burst and no probes until it answers. It also sits out one turn for each unanswered burst in a row, up to 32, which costs no airtime if no other home is busy.
- Resetting a home drops its queue, which is handed back, along with its statistics and all that was learned. Its receiver has to start again too.
- The simulated card loses each frame by its own length on the air, with the chance that `Link.chance` gives.
