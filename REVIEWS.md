# Reviews

## 2027-01-09, at 8eb7808 (after Restart)

Each case begins on a fresh chart: open the page, pause, and press Start over. An entry is given as cause | remedies | seconds | longest loop | parcels.

### Bug

**1. The logbook says "None" under Remedies, where a remedy made all the difference.**

- *Input.* Cut Marram–Shingle at 20 seconds, and play to 60. Press the entry's Try again, paint hold-down on Shingle alone, and play to 60.
- *What it did.* The first entry reads "Cut Marram–Shingle | None | 15 | 2 | 7". The second reads "Cut Marram–Shingle | **None** | 1 | 0 | 1".
- *The right answer.* The second names Hold-down. That's the only difference between the two runs, and it's on an end of the cut link. README.md says that the logbook "shows every cause and remedy in full", and Try again is there to compare remedies. As it is, the same cut at the same moment seems to cost 15 seconds or 1 with no remedy at all.
- *With Restart too.* Restart Kettle at 20 seconds, and play to 40. Press Try again, paint split horizon on Spout alone, and play to 40. The entries read "Restarted Kettle | None | 1 | 2 | 0" and "Restarted Kettle | **None** | 1 | 0 | 0". The second should name Split horizon, which prevented the loop.
- *How common.* Both were seen on the page. Without the page, I tried every cut and restart at 20 seconds, with split horizon, triggered updates or hold-down on one junction beside it. For 8 of the cuts and 7 of the 35 restarts, a remedy changed the figures and wasn't named.

### For the owner to decide

README.md names both of these, so they aren't counted as bugs.

- **With sequence numbers, a restarted junction isn't "as if just switched on",** as the ticket asks. Restart Dune at 20 seconds, and paint Sequence on it, even afterward. At 21, its card says "It knows of no way." and "Marram says 3 (not trusted)", because of a route from before the restart. The tool's hint says only that it forgets. A learner could conclude that restarts are safe under sequence numbers, when that's only so for a router that saves this. Forgetting would give up the proved rule that such junctions never form a loop.
- **An announced restart may never come, and is then gone for good.** Restart Harbor at 20 seconds, and press Try again. Paint split horizon on Mill, Market and Orchard. The page says "Restart Harbor comes in 10 seconds", but no mark or second entry comes, nothing says why, and the first entry has lost Try again. Play to 22, go back to 12 and wash the three: the restart doesn't come back, as a cut would.

### What else I tried, and found nothing wrong with

- 400 charts with mixed remedies, each given 25 random restarts, cuts, mends, moves, builds and pourings. All came to believe the truth.
- 40 timelines of 300 random actions, with the tour, drags, steps, Try again, changed pasts and long spells of play. None panicked. After each action the parcels added up, each route rested on a claim that had been heard, and each marked loop was a true cycle with a member that had no sequence numbers.
- Restarts under sequence numbers, at the end of chains of long built links. None stayed wrong for good, though some took 35 seconds to settle.
- On the page: 400 random keys, taps and strokes, with the tool changed in mid-stroke; shortcuts on the timeline and under each dialog; Try again in a sorted logbook; losing the GPU just after a restart; and pictures at 320, 600, 844 and 1100 wide. This was in Chromium, on a software GPU.

## 2027-01-09, at 3a29bd6 (a second look)

The code is the same as above, so that review's bug still stands. This one looked at the tour, at comparing runs, and at the built site. A case begins on a fresh chart unless it says otherwise.

### Bug

**1. After Next, Try again on a lesson's cut goes back into the lesson before, and repeats the cut under that lesson's remedies.**

- *Input.* Open the page, and press Next at 2 seconds. At 22, pause, and press Try again on lesson 2's entry, "Cut Mill–Dune | Split horizon | 7 | 0 | 4". Paint Triggered on Point, and play for a minute.
- *What it did.* Try again shows 0:01.98, with "Tour, 1 of 8" and no split horizon on the Spit. The new entry reads "Cut Mill–Dune | **Triggered | 25 | 2 | 22**". Adding a remedy seems to have started a loop and a count to infinity.
- *The right answer.* It shows "Tour, 2 of 8" with the Spit painted, and the new entry reads "Cut Mill–Dune | Split horizon, Triggered | 7 | 0 | 5". That's what the same painting gives at 0:02. README.md says that after Next the cut "waits at least ten seconds", and that Try again pauses ten seconds before it "with whatever was done at that tick". So the lesson's remedies should be there, as they are when the tour reaches lesson 2 by itself.
- *It can also bring another remedy back.* Press Next at 2, 4, 6 and 8 seconds, and at 38 try lesson 5's cut again, which took 14 seconds under Triggered. The page shows "Tour, 4 of 8". Paint Triggered on Harbor, and the new entry reads "Cut Market–Bramble | **Poison reverse** | 28 | 7 | 73".
- *How common.* Both were seen on the page. Without the page, I pressed Next once at each of the tour's first 400 seconds. Try again went to the wrong lesson for 222 of them, and each of the eight lessons was among those.

### For the owner to decide

The first two follow README.md's rules, and the others could be deliberate.

- **An entry that's tried again as soon as it settles keeps too few parcels, and has no mark.** Cut Mill–Dune at 15 seconds, and pause at 42, when the page says "Every junction believes the truth." Press Try again, paint Triggered on Harbor, which makes no difference, and play to 60. The entries read "None | 27 | 2 | **13**" and "None | 27 | 2 | **23**" for the same run. Its parcels go on dropping for six seconds after it settles, and nothing says to wait. A learner would blame the other ten on whatever was painted.
- **Try again loses your own remedies, if you painted them just before the cut.** Pause at 15 seconds, paint split horizon on the Spit and cut Mill–Dune. Play to 50, press Try again, and paint Triggered on the Spit. The second entry has Triggered alone. Nothing warns that the split horizon won't come again, as the cut does.
- **On a short phone, a finger that wants a card cuts a link.** A finger only gets a card while it holds a junction with Cut. At 390 by 664, a touch 6 pixels below Marram's middle cuts Dune–Marram instead. At 375 by 553 it takes 4 pixels, and a junction is under 8 across. The chart then has only a third of the window's width.
- **Build refuses most pairs without a word.** Drag from Point to Mill, or from Dune to Shingle: no link comes, and nothing says why. Of the 549 pairs that have no link, 400 are too far apart or pass too near a third junction. The only sign is a thinner line, and the hint, Help and README.md don't give either limit.

### What else I tried, and found nothing wrong with

- Each lesson's cut at 3,000 different ticks, without the page. Every one had the loop, count and time that its captions promise.
- The proved rules for going back, on the site that `stet build` makes. After 80 random taps over two minutes, 40 past moments had the same line, account, pile, graph and four cards as before. Playing on reached the same present and logbook.
- 36 minutes of the tour there. The script's memory stayed near 11 MB from the sixth minute on.
- A stroke that's let go over the tools, a canceled touch, a held period key, Caps Lock, a card with 14 neighbors in a low window, and phones at twice the pixel density. This was all in Chromium, on a software GPU.
