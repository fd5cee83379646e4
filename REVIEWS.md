# Reviews

## 2027-01-09, at 4662c10
**I found no bug.** Five things could hurt a user, and are for the owner to decide. The first two fall short of a must-hold rule as it's worded.

### What I tried
All of it was from a separate project that adds this package.
- 16 million turns on the simulated card, with up to six homes, checked against books of my own. Windows, weights, links, resets, refused reports and a stuck card came at random, with each setting and frame size often at its limit. No frame was lost, freed twice, resent after its acknowledgment or sent beyond a window. Every burst kept to its time limit, probes kept to their share, and the statistics added up.
- Throughput from 0 to 28 dB, against the same run with probing off, for several mixes of sizes, windows, time limits, shares for probes and rates of lost answers. README.md's table holds.
- Shares while windows change, on weak links and beside dead homes, and up to 1,000 light homes at once.
- Homes without a Driver: a window that shrinks in flight, a canceled burst, a late report and a second numbering.
- README.md's four examples, the demo and the benchmark, whose figures are about as it says. A million homes took 880 bytes each.

### For the owner to decide
1. **On a weak link, a smaller window can cost a home much of its air.** Rule 15 in NOTES.md says that setting a window doesn't change a busy home's share. But bursts of one frame go unanswered more often, so the home is more often silent, and then it shares the silent homes' tenth. Both rules are yours, and the proof of shares leaves out silent homes. Should rule 15 except silence, or should it take more to call a home silent?

   Take a home at 28 dB and a weak one, with the defaults, both refilled with 1,500-byte frames before each turn. The dead homes are at -20 dB, with a frame each. This is the weak home's share of 200 s, with seed 1. Seed 2 is much the same.

   | The weak home | Window left at 64 | Set to 1 | Set to 1 and 64 by turns |
   |-|-|-|-|
   | 1 dB, no dead homes | 30% | 22% | 24% |
   | 2 dB, no dead homes | 50% | 48% | 49% |
   | 2 dB, ten dead homes | 42% | 17% | 29% |
   | The same, with nine frames in ten of 60 bytes | 31% | 7% | 14% |
   | 4 or 8 dB, ten dead homes | 45% | 45% | 45% |

2. **Without a Driver, a burst in flight can go beyond a window that has shrunk,** against rule 5. This is the open question in NOTES.md. Queue four frames, start a burst, and set the home's and the receiver's windows to 1. The burst still has frames 0 to 3, and the simulated card panics when it's sent. README.md's advice works: after `cancel_burst`, the next burst has just frame 0.
3. **After a rush of light homes, one dead home can hold the air for seconds.** The silent homes' tenth builds up while light homes go first, and is then taken all at once. Take one silent home at -20 dB, and add 1,000 homes at 28 dB with windows of 1, each refilled after its turn. The silent home wasn't tried for 17.6 s, and then no other home was served for 2.0 s. With 100 homes, that's 1.8 s and 0.2 s. It's what the rules say, and it comes to a tenth overall. Should there be a limit on what the silent homes save up?
4. **A copy of a Driver repeats its burst ids,** as does a second `BurstIds`, though a `BurstIds` can't be copied. Copy a Driver with two homes, and send a frame to the first with the original. Then send one to the second with the copy, and have the card repeat its first report. That's accepted, and frees a frame that never arrived. A caller who restores a saved Driver could meet this. Should a Driver be impossible to copy too?
5. **Below 3 dB, mixed sizes do worse with probing than without,** even when large frames aren't rare. README.md gives 60% for one in 100 at 2 dB, and I got 62% of what probing off delivers. With one 1,500-byte frame in ten among 60-byte ones, I got 87% at 2 dB and 77% at 1 dB. With one in 30, it was 81% and 62%. Each is one run of 30 s. Do links that weak matter?

## 2027-01-09, at f9d32a3
**I found no bug.** I looked where the review above didn't, and its five points are still open. Five more are for the owner to decide. The first falls short of a must-hold rule as it's worded.

### What I tried
All of it was from a separate project that adds this package.
- Changes in the weather, from 18 links to each half dB from -2 to 30, with ten seeds. README.md's 70% within two seconds held in every run from 2.5 dB up. Below that some runs fell short, as 6 of 180 did at 2 dB. README.md gives no lower bound.
- Recovery with other shares for probes, time limits, frame sizes and rates of lost answers. Also links that flicker every 20 ms to 3 s, and traffic that changes size.
- A card of my own with a known answer. In 4,096 changes from one set of working speeds to another, it always settled on the fastest. With 2,000 drawn sets of chances, its choices were worth at least 89% of the best.
- Ten million steps on five Homes without a Driver, with several bursts in flight at once. Reports came late, twice and out of order, among cancels, new windows and replaced Homes. No true report was refused, no other was accepted, and no frame was freed wrongly. A ring of 64 payloads was always enough.
- Mixed sizes from 4 to 9 dB, which got at least 91% of what probing off does. A call behind up to 300 busy homes, whose frames were on time unless it needed more than its share or the bursts ahead were long.
- Misuse from outside. A caller can't edit a Driver's home, a Home's settings or totals, or a chain. Infinite and NaN links cause no panic. `stet prove deps` passes in the caller's project.

### For the owner to decide
1. **After `cancel_burst`, a frame that the home acknowledged is sent again,** against rule 4 as it's worded. Without a Driver, queue a frame and send its burst on the simulated card at 28 dB. Cancel it as if it had timed out, as README.md's second example does, and then hand over its report. That acknowledges frame 0, but is refused. The next burst has frame 0 again, and the simulated card panics with `resent_after_acknowledgment`. No frame is lost. "Where the proofs stop" doesn't name this, and it means that timeouts can't be tried on the simulated card if the burst was answered. Should rule 4 count only accepted reports?
2. **A window that a home announces can stop the whole program.** Read 250 at run time and pass it to `set_window`, as README.md says to do with an announcement, and it panics. README.md's last section says so. But that number comes from someone else's radio, and the example doesn't check it, as `WindowSize.of` would. Should it?
3. **A home with one frame at a time is slow to find a better speed.** Send 1,500-byte frames singly for 10 s of airtime at 10 dB, and then set the link to 18 dB. Going from 19.5 to 39 Mbit/s took 4,200 to 5,100 frames with seeds 1 to 3, or 4 to 5 s of the home's airtime. At 50 frames a second, that's about a minute and a half. With a full queue it takes about half a second. README.md promises two seconds only for a full queue. Is that enough?
4. **On the simulated card, no likely link is dead for short frames.** The tests use -20 dB for a home that's out of reach. With a full queue for 10 s, such a home got 8,015 frames of 60 bytes, and ended at 19.5 Mbit/s. At -60 dB it got 51, or 13,356 of one byte, at 65 Mbit/s. That's what `Link.chance` says, but someone who tries an outage with short frames doesn't get one. Should there be a floor?
5. **With two cards, one Driver takes the other's `HomeId` without a word,** as README.md warns. Give two Drivers a home each, queue a frame in the second, and call its `reset_home` with the first's id. That drops the second's frame and hands it back, so the caller would free the wrong home's payload. Do telecenters have two cards?

README.md also says that the proofs believe the card. A bitmap that names a sent frame does free it, whether it arrived or not, and no driver could tell.
