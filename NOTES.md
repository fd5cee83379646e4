# Notes

## Open questions about the spec
- **What does the time limit cover?** The spec says that a burst fits "a time limit". Here it covers the worst case: every try at all four speeds. That satisfies the weaker readings too (one try, or just the first), but it means that a limit has to be tens of milliseconds for bursts to be long.
- **Does "constant work per frame" have to hold for every call?** Here it holds on average, for each time that a frame is sent. One call of `serve_next` may pass over each silent home 32 times, which README.md puts in numbers. A bound for every call would need another way to schedule silent homes, and would change the order of turns.
- **Does a real card need to wait?** `Card.transmit` can only poll, so a card that blocks has to be driven through `Home`s. Declaring it with `within` would allow waiting, but would change every provider, and the Driver would need a rule for a timeout.
- **Will a program have several Drivers?** One is assumed for each card, for the card's whole life. Each numbers its homes and bursts from 0, so it can't tell another Driver's `HomeId` or report from its own.
- **Is a frame ever given up on?** The spec doesn't say, and its card has no way to tell a receiver to skip a frame. So a frame is resent until it's acknowledged, or until the caller resets its home.
- **Which speeds does the card have?** The spec doesn't list them. These are the eight of single-stream 802.11n, from 6.5 to 65 Mbit/s, and the slowest is taken to be the most robust.

## Rules that must always hold
1. A speed is credited or blamed only if the card really tried it, whatever the sizes of the frames.
2. Every retry chain ends with a try at the most robust speed.
3. Probing never takes more than its share of a home's airtime.
4. A frame that a home has acknowledged is never sent again.
5. No frame is sent beyond the receiver's window.
6. A burst never holds the air for longer than the time limit, even if it needs every retry.
7. No frame is lost: it stays queued until the home acknowledges it, or the caller resets the home.
8. The caller is told of just the frames that left a queue, and whose they were, since it frees their payloads.
9. The work for each burst is bounded on average, however many homes there are, and only adding a home allocates.
10. A report on one burst never frees a frame or judges a speed for another burst on that card, with a Driver or without one. So no burst starts without the card's one numbering of bursts.

## Other rules
- A frame's payload is 1 to 2,304 bytes. Frames are numbered from 0 for each home, and numbers never wrap.
- A home's queue is as long as its receiver's window, counting from the oldest missing frame. `enqueue` refuses a frame beyond that.
- A new home starts at the slowest speed, and gets faster only by probing.
- A speed is judged by its bit rate times its success, which is a moving average of the share of bytes on the air that arrived. So a frame counts by its length, with its framing. The speed's `sent` and `arrived` count frames.
- The usual chain is two tries at the speed that delivers the most, one at the best slower speed, one at a still slower speed that delivers 90% of its bytes, and one at the most robust. The most robust fills any stage that has no such speed.
- A burst takes the oldest missing frames in order, and stops at the first that doesn't fit.
- A probe is up to four queued frames, with one try at the probed speed and then the best, the second and the most robust. Only that first try counts as probing, and it counts even if the burst is canceled.
- The speeds that could beat the best take turns at being probed, with the two just below it unless one is the most robust. Unused probing time is saved only up to about 12 ms.
- An unanswered try blames its speed for every frame in the burst. The last try is credited with those of the burst's frames that are in the bitmap, since the card can't say which try carried them.
- A speed's past counts for at most 64 frames of its mean length in its average, and for half as many after each 100 ms of the home's airtime in which it wasn't tried. Nothing ages while a home is idle.
- A bitmap may acknowledge frames of earlier bursts. A report is refused if it's about another burst, has more attempts than the chain allowed, or acknowledges a frame that wasn't sent. The Driver then cancels the burst, keeps its frames and fails with `CardFault`.
- Busy homes take turns, a burst at a time. After an unanswered burst, a home gets one frame a burst and no probes until it answers. It also sits out one turn for each unanswered burst in a row, up to 32, which costs no airtime if no other home is busy.
- Resetting a home drops its queue, which is handed back, along with its statistics and all that was learned. Its receiver has to start again too.
- The simulated card loses each frame by its own length on the air, with the chance that `Link.chance` gives.
