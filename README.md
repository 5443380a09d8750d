# Routes Leaning on Nothing

Six islands of junctions at night, all looking for the way to a lighthouse. Each junction knows only what its neighbors announce, and believes whichever claims the shortest way. Cut a bridge, and the stale claims beyond it prop each other up. The distances count upward, the island swells and reddens, and parcels spin in bright loops until they run out of hops and drop on the pile. At 16, which stands for infinity, the junctions give up and the fog rolls in.

    stet run     # serves it at http://127.0.0.1:8080, for a browser that has WebGPU
    stet test    # runs the tests

## Building a link

Drag from one junction to another with Build. Building along a cut link mends it. A new link has two limits, in the units of a chart that's 184 by 100:

- It's at most 60 long, which is about a third of the chart's length.
- It passes at least 3.5 from the middle of every other junction.

Let go on a junction that can't be linked, and the page gives the first reason that applies: they're already linked, they're too far apart, or the link would pass too near a junction. It names the one that's nearest the line. Letting go on the sea, or where the drag began, gives no reason.

The reason takes the place of the hint or the timeline's notices, until you touch the chart, choose a tool, move along the timeline or begin a new chart. It stays while the clock runs.

## Restarting a junction

Tap a junction with Restart, whose key is R. It restarts once, as it's touched, even while paused, and a ring spreads from it. It has no route and has heard from no neighbor. It learns again from the announcements that arrive afterward, including those already on their way.

- It keeps its links, cut or whole, its remedies and its usual turns to speak. If it has the lighthouse, it keeps that and still shows 0.
- A restart ends any hold-down, and doesn't begin one. With triggered updates, losing its route is announced like any change.
- Its neighbors aren't told. They keep what it said, and its announcements that are on their way still arrive. Parcels there wait, as at any junction with no way.
- If it has no claim to forget and isn't holding down, the tap changes nothing. A neighbor's "no way" counts as a claim.
- **One thing outlasts a restart: the best way that it has ever had, and how new that was.** Only sequence numbers look at this, whether they're painted before the restart or after. Without it, the junction would fall for its own echo, and junctions with sequence numbers could form a loop. So with them it isn't quite as if just switched on: it still takes a longer way only from a newer announcement.

## The logbook

Each cut, restart or move of the lighthouse begins an entry. Cuts within a second of the first share one, and the others never do. An entry is timed until the next one begins, a link is mended or built, a new chart begins, or the past is changed.

The network is *troubled* while any junction has the wrong distance or any route leans on nothing. An entry's trouble is the troubled ticks for which it's being timed.

- An entry names the remedies on its own junctions and their neighbors, at its edit and at each tick of its trouble. Its own are the ends of its cuts, the restarted junction, or the lighthouse's old and new places. At each tick of its trouble, junctions that have the wrong distance count too, with their neighbors. Remedies elsewhere aren't named. As on a card, a junction across a cut link is still a neighbor.
- A dropped parcel is charged to the latest entry during whose trouble it was on its way, whenever it drops. If there's none, it's charged to no entry. Poured parcels count like any others.
- A settled entry's parcels read "at least 13" while any parcel on its way would be charged to it if it dropped now. It keeps those words for good if a new chart begins or the past is changed then. The column still sorts by number. Unsettled and interrupted entries, and the tour's captions, give the plain number so far.
- If the network was already troubled just before an entry's cut, restart or move, its cause is followed by "(began in earlier trouble)", and then by any other mark. Its seconds and longest loop then include what was left of that trouble. Cuts that share an entry are judged by the first of them.
- Start over and Take the tour keep the logbook, and begin a new chart and a new account of parcels without asking. An entry that hadn't settled is marked as interrupted. Nothing on the new chart changes an earlier entry, or shares one.
- The latest fifty entries are kept. A reload begins with an empty logbook.

## Going back

An *edit* is a cut, mend, build, restart or move of the lighthouse, yours or the tour's.

**Looking back.** The timeline covers this chart's last five minutes, and marks each edit. Dragging it pauses, shows that moment as it was, and says how far back it is. Now returns to the present. Play shows again all that happened, and goes on live from the present.

- The logbook always shows the present. Start over and Take the tour begin an empty timeline.
- Looking back doesn't end the tour. Next returns to the present, and acts from there.
- The ground, the fog and a loop's lanes go on easing into place at a past moment, as they do in any pause.
- A drag shows a tick with all that was done at it, and catches on a whole second of the chart's time when it's near one.

**Stepping.** Step back and Step forward pause, and go to the nearest stop that way. There's a stop just after each tick that changes a junction's distance or direction, and just before and just after each edit. The junctions that changed there are ringed and listed.

- The list, the announcement and the warning below take the place of the tool's hint. They have about two lines, and scroll if they need more.
- A step goes ten seconds at most, and never before the timeline's start.
- A step through the past ends at the present, so that it can't change the logbook. From there, Step forward runs the world on.
- The tour mends a bridge and paints its next lesson in one go, so the stop after that mend has the new remedies.

**Changing the past.** An edit, painting, washing or pouring at a past moment makes that moment the present, and ends the tour. A touch that changes nothing is only looking.

- What came later is gone, except that after painting, washing or pouring, the later edits and pourings are still to come, each at its own tick. The page announces the next such edit, counting from the moment that's shown. An edit of your own cancels all that's still to come.
- A remedy can leave a restart that's to come with nothing to forget. It's still announced, but then changes nothing, so it has no mark, stop or entry.
- For the logbook, it's like a new chart. Every entry stays, an unsettled one is interrupted, and nothing afterward changes or shares one. Edits that happen again begin entries as usual, and parcels that drop again count afresh.
- Dragging the timeline, stepping, Now, Next and Try again let go of a stroke that's under way, so it can't change the past by accident.

**Try again.** An entry has this button while its first edit is in the timeline's past. It pauses ten seconds before that edit, with whatever was done at that tick. Paint a remedy and press Play, and the same edit comes at the same moment. If the timeline is too short, it goes to its first tick, though never past the edit, and warns that a remedy may not take hold in time. A lesson's cut is always tried again in that lesson, with its remedies painted.

**By the keys,** comma and period step back and forward, and End is Now. With the focus on the timeline, the arrows move it by a second, Page Up and Page Down by ten, and Home goes to its start.

## Where junctions never learn the truth

- A junction whose shortest real way is 16 hops or more is *too far*. Its card always says so, as in "In truth, it's 18 hops away, too far to count." Once the network has settled, the line above the chart counts such junctions. Infinity is still the right distance for one to show, so it isn't trouble.
- Sequence numbers may keep a longer way for good. They refuse a shorter way whose news is always older, as it can be over a chain of very long links that you've built. That refusal is what rules out loops, so a restart doesn't end it. Such a junction has the wrong distance, so the network stays troubled.

## What you can do

A tour of eight lessons plays by itself, until you touch the chart in the present, or change its past. Next shows the next lesson at once. Its cut waits at least ten seconds, and until every junction believes the truth and no claim is left over from before.

- **Cut** links and mend them, **build** new ones, move the **lighthouse**, pour in **parcels**, or **restart** a junction.
- **Paint remedies** on any junctions, and wash them off:
  - *Split horizon* never repeats a route to the neighbor it came from.
  - *Poison reverse* tells that neighbor that there's no way. It and split horizon replace each other.
  - *Triggered updates* announce each change at once.
  - *Hold-down* believes nobody for nine seconds after the way gets worse. Getting the lighthouse ends that at once. The remedy stays painted, and acts afresh when the lighthouse leaves.
  - *Sequence numbers* take a longer way only from a newer announcement.
- Rest on a junction to see what it has heard, and how wrong it is. With any tool or pointer, it's marked on the chart, and its neighbors are named, for as long as its card is open. The card stays clear of the junction, the neighbors and their names, unless a very small window or links that you've built leave it no room.
- With Cut, hold a finger still for half a second of real time, to see the card of the nearest junction within 24 pixels. Lifting a held finger cuts and mends nothing, even if no junction was near. If it moves on by eight pixels or more, that's a slash like any other.
- Do all of that without a mouse. Tab to the chart, and the arrow keys move a crosshair, farther with Shift. Space or Enter taps, and holding it drags.
- Pause or speed up the clock, and compare what each cut cost in the logbook, which shows every cause and remedy in full.
- Go back, step through a cut, and try it again under another remedy.

## Its rules

These are **proved**, for any network and whatever is done to it.

*Junctions*

- **A junction chooses only from announcements that have really reached it.** Its route is one hop longer than a claim that it has heard from that neighbor. All that it has heard was said by that neighbor, and has had time to cross the link.
- Time passes only in ticks, and a tick loses no announcement. The first one on a link is heard as soon as it has crossed. It's remembered for seven seconds, unless the next arrives, the link is cut or the junction that heard it is restarted.
- A junction takes the shortest way that it has heard of. Only hold-down and sequence numbers can make it pass one over.
- When a junction speaks, it says what it believes at that tick. The one exception is the neighbor that it goes through, which split horizon tells nothing, and poison reverse tells "no way".
- With sequence numbers, a junction takes a longer way than it once had only if the announcement is newer. No loop is ever made only of such junctions, even after a restart.
- **At every moment, exactly one junction believes 0, and it's the one with the lighthouse.** The lighthouse goes where it's moved, and nothing else moves it. A move changes no announcement, and no junction but the old place and the new.
- **The junction with the lighthouse is never holding down.**
- **A card says "In truth, there's no way" only if no chain of uncut links leads to the lighthouse.** The true distances are those of the shortest chains, however long.
- **Every marked loop is a true cycle in the current directions.** No cycle is missed, and no junction is in two loops. The burning arcs are placed along those cycles, and nowhere else.

*Tools*

- A cut closes both directions of its link, and mending opens both. Neither touches another link, and nothing else cuts or mends one, except that building along a cut link mends it. No announcement is on a cut link, and no junction points across one.
- Painting gives that junction the brush's remedy, and leaves its others, except that split horizon and poison reverse replace each other. Washing takes them all off. Neither changes another junction, and nothing else changes a remedy.
- **Just after a restart, that junction has no neighbor's claim, and no other junction has changed.** It isn't holding down, and has no route unless it has the lighthouse. Its links, its remedies, the parcels and every announcement that's on its way are as they were. If it had no claim and wasn't holding down, nothing changes.

*Parcels and the logbook*

- **Every parcel is accounted for:** sent = delivered + traveling + dropped. A tick moves each parcel once, and never loses or doubles one. No crate ever leaves the pile.
- A parcel is delivered only at the lighthouse, and dropped only when it has no hops left. Each leg that a junction sends it on costs one hop, and follows that junction's direction if it has one.
- In the middle of a leg, a parcel keeps its link and its hops, and moves one step at each tick. If that link is cut, it turns back unless it's past the middle, so it never crosses a cut.
- **No dropped parcel is charged to two entries, or to one whose trouble it never met.** It's charged to its chart's latest entry that has had trouble since the parcel was sent. Judging whether a tick is troubled, and when an entry's timing begins and ends, are only tested.
- **Once a settled entry shows a plain number of parcels, that number changes only if its trouble comes back.** A settled entry of this chart shows one just when no parcel on its way would be charged to it. The words "at least" are only tested.
- A new chart keeps every entry as it was, except that one that hadn't settled is interrupted. Nothing that's done there changes one of them, and only the oldest of fifty can be lost.

*Going back*

- **A past moment is shown exactly as it was:** its links, remedies, beliefs, announcements, parcels, account, pile and graph. That it's the tick that was asked for is **checked on every call**.
- Playing on from a past moment goes through the same ticks again, up to the present's. Playing on from within the present's own tick, as when you cut a link, step back and press Play, is only tested.
- The timeline keeps five minutes, and no more. It loses a moment sooner only if the past is changed or a new chart begins.
- **Looking back, stepping through the past and watching again never change the logbook,** or the present's network, parcels and graph. That they also leave the marks, the tour and what's still to come alone is only tested.
- Step back goes ten seconds at most, and never before the timeline's start.
- **After the past is changed, no announcement or parcel from the discarded future remains.** The new present is the moment that was shown with that one change, so every parcel is still accounted for. Every entry is kept as for a new chart.
- An edit or a painting that would change nothing leaves the timeline as it is. Any other edit of your own cancels all that's still to come. Which actions count as edits is only tested.

The proofs have these limits:

- The rules for junctions, tools and parcels hold as one chart runs forward. Start over and Take the tour begin a new chart, and changing the past takes up an earlier moment. Only the logbook is carried over, so a parcel that drops again is charged again.
- Of an entry's columns, only its parcels are proved. Its seconds, longest loop and remedies aren't.
- They don't cover the drawing, the buttons, the tour, any words but that one sentence of a card and an entry's plain number, or which link, junction or moment the pointer means.
- Nothing proves that the code can't panic. An index or a range that isn't proved is **checked as the page runs**.

These are only **tested**:

- Announcements keep coming, and a network that's left alone comes to believe the true distances, apart from the limits of infinity and of sequence numbers above. That's tried after generated meddling, on a small network and on the whole chart.
- The logbook's remedies, its parcels, its "at least" and its "(began in earlier trouble)" agree with a slow model at every tick of generated meddling, pouring and starting over. No button loses an earlier entry, and a reload loses them all.
- The cards and the line above the chart say who is too far. That's tried against a slow search, on charts that are cut down to one way for each junction.
- Where a drag, a step and Try again go, which junctions a stop lists, the marks, and what's still to come after the past is changed. Those agree with a slow diary of every moment, through generated play and going back. The ticket's cases give their figures on the page, one of them by the keys alone.
- A restarted junction's card lists no claim, after generated meddling. Its ring, its entry, its triggered update and how it learns again are tried on worked cases, by mouse, finger and keys. All of the generated meddling above includes restarts.
- Try again on a lesson's cut shows that lesson and just its remedies, after drawn runs of play, steps, drags and Next.
- A past moment has its own caption, and the tour goes on just as it would have, whether it's played, stepped through or watched again.
- How long things take, and what else each remedy does and fails to do.
- A tap or a stroke acts on what's under it, and each brush has the remedy that it's named for. Each tool does the same by the keys as by the mouse. A finger may slip by less than eight pixels and still tap.
- A held finger shows the nearest card, and changes neither the network nor the past. That's tried beside drawn links in five windows, and timed at three speeds.
- Build either makes a link or says why not, which agrees with a slow surveyor for every pair of junctions. A refusal changes neither the network nor the past. The reasons are read on the page by mouse, finger and keys.
- Each lesson turns out as its captions say, and makes its cut within 30 seconds, however it was reached. That's tried for twelve rounds of the tour, for Next at every third second of each lesson, and for drawn runs of presses. Lesson 8 counts to 5 in those twelve rounds. Elsewhere Ivy alone may reach 6, and only from a newer announcement.
- The picture and the words show what the rules say. Tests open the page on a software GPU, read its text, and look at its pixels for the ground, fog, junctions, links, cuts, directions, loops, pulses, parcels, pile and remedies. It hasn't been run on a real GPU, so its frame rate there is unknown.
- The line above the chart counts the loops and the routes that lean on nothing, and its count is the highest distance on those routes. No crate jumps along a link. Both are tried at every tick of generated meddling.
- Loops of two, three and five burn all the way round, two at once, while no other link does. In each frame, parcels may hide one step from the test. One goes out in the first frame after it breaks, even if no tick has passed.
- Where a card, its mark and its names go. That's measured for every junction, in six windows. A full logbook is measured at twelve widths, the account and controls in eleven windows, the tools in seven, and the timeline and its notices in fourteen.

## Where the brief was silent

- There's one destination, and every link counts as one hop, though a longer one takes longer to cross.
- A junction speaks about every two seconds. It keeps each neighbor's last claim, and forgets one that isn't repeated for seven seconds.
- The two ends of a cut notice it at once. Announcements on that link are lost, and a parcel turns back unless it's past the middle.
- The lighthouse's old and new places notice a move at once, even while paused. The old one chooses from what it has already heard, under its own remedies.
- A loop's mark is its fire. Its lanes take a moment to straighten once that's out.
- A parcel has twenty hops. At a junction with no way it waits, which uses them up too.
- "Dropped" counts a parcel at once, and the pile counts it when it lands.

## The code

It's all in site/src.

- rules/ has the network and the parcels, in whole numbers, with their claims. Start with network.stet. hearsay.stet, wiring.stet and cure.stet are only there for the proofs.
- world.stet runs those on the islands of chart.stet, and keeps logbook.stet, whose claims are in audit.stet. hand.stet and tour.stet ask for the deeds of deed.stet. The mouse, a finger and the keyboard's crosshair all work the same hand.
- timeline.stet does those deeds, and keeps the marks, the stops and what's still to come. Under it, recording.stet keeps a copy of the world from each second, and replays from there. replaying.stet is only there for its proofs.
- scene/ draws it, with a file for each kind of thing. Start with scene.stet.
- views/ has the words and buttons, and session.stet the page's state.

The page uses Stet's look, icons, dialog, tooltips, shortcuts, floating panel and data table. It leaves out extra/zoomable and extra/gestures, since the whole chart always fits, a drag is a brush stroke, and gestures has no long press. It leaves out toasts, since the captions, the timeline's notices and Build's reasons have to stay while they're true. The timeline is the browser's own slider, since widgets/range_slider has two thumbs. It leaves out extra/undo, which would keep a whole world for each of 18,000 ticks.
