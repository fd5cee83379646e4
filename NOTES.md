# Notes

## Open questions about the spec
- **What does the time limit cover?** The spec says that a burst fits "a time limit". Here it covers the worst case: every try at all four speeds. That satisfies the weaker readings too (one try, or just the first), but it means that a limit has to be tens of milliseconds for bursts to be long.
- **Is a frame ever given up on?** The spec doesn't say, and its card has no way to tell a receiver to skip a frame. So a frame is resent until it's acknowledged, or until the caller resets its home.
- **Which speeds does the card have?** The spec doesn't list them. These are the eight of single-stream 802.11n, from 6.5 to 65 Mbit/s, and the slowest is taken to be the most robust.

## Rules that must always hold
1. A speed is credited or blamed only if the card really tried it.
2. Every retry chain ends with a try at the most robust speed.
3. Probing never takes more than its share of a home's airtime.
4. A frame that a home has acknowledged is never sent again.
5. No frame is sent beyond the receiver's window.
6. A burst never holds the air for longer than the time limit, even if it needs every retry.
7. No frame is lost: it stays queued until the home acknowledges it, or the caller resets the home.
