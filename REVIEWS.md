# Reviews

## 2027-01-09, at 8eb7808 (after Restart)

Each case begins on a fresh chart: open the page, pause, and press Start over. An entry is given as cause | remedies | seconds | longest loop | parcels.

### Bug

**1. The logbook says "None" under Remedies, where a remedy made all the difference.**

- *Input.* Cut Marram–Shingle at 20 seconds, and play to 60. Press the entry's Try again, paint hold-down on Shingle alone, and play to 60.
- *What it did.* The first entry reads "Cut Marram–Shingle | None | 15 | 2 | 7". The second reads "Cut Marram–Shingle | **None** | 1 | 0 | 1".
- *The right answer.* The second names Hold-down. That's the only difference between the two runs, and it's on an end of the cut link. README.md says that the logbook "shows every cause and remedy in full", and Try again is there to compare remedies. As it is, the same cut at the same moment seems to cost 15 seconds or 1 with no remedy at all.
- *With Restart too.* Restart Kettle at 20 seconds, and play to 40. Press Try again, paint split horizon on Spout alone, and play to 40. The entries read "Restarted Kettle | None | 1 | 2 | 0" and "Restarted Kettle | **None** | 1 | 0 | 0". The second should name Split horizon, which prevented the loop.
- *How common.* Both were seen on the page. Without the page, I tried every cut and restart at 20 seconds, with split horizon, triggered updates or hold-down on one junction beside it. For 8 of the cuts and 7 of the 35 restarts, a remedy changed the figures and wasn't named.

### For the owner to decide

README.md names both of these, so they aren't counted as bugs.

- **With sequence numbers, a restarted junction isn't "as if just switched on",** as the ticket asks. Restart Dune at 20 seconds, and paint Sequence on it, even afterward. At 21, its card says "It knows of no way." and "Marram says 3 (not trusted)", because of a route from before the restart. The tool's hint says only that it forgets. A learner could conclude that restarts are safe under sequence numbers, when that's only so for a router that saves this. Forgetting would give up the proved rule that such junctions never form a loop.
- **An announced restart may never come, and is then gone for good.** Restart Harbor at 20 seconds, and press Try again. Paint split horizon on Mill, Market and Orchard. The page says "Restart Harbor comes in 10 seconds", but no mark or second entry comes, nothing says why, and the first entry has lost Try again. Play to 22, go back to 12 and wash the three: the restart doesn't come back, as a cut would.

### What else I tried, and found nothing wrong with

- 400 charts with mixed remedies, each given 25 random restarts, cuts, mends, moves, builds and pourings. All came to believe the truth.
- 40 timelines of 300 random actions, with the tour, drags, steps, Try again, changed pasts and long spells of play. None panicked. After each action the parcels added up, each route rested on a claim that had been heard, and each marked loop was a true cycle with a member that had no sequence numbers.
- Restarts under sequence numbers, at the end of chains of long built links. None stayed wrong for good, though some took 35 seconds to settle.
- On the page: 400 random keys, taps and strokes, with the tool changed in mid-stroke; shortcuts on the timeline and under each dialog; Try again in a sorted logbook; losing the GPU just after a restart; and pictures at 320, 600, 844 and 1100 wide. This was in Chromium, on a software GPU.
