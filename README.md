# Routes Leaning on Nothing

This is a web page for someone who's learning how networks find their routes. It shows how cutting one link can leave routers confidently passing packets round a circle, and it lets you try the usual remedies.

The page draws a *chart* of six islands at night. Its routers are *junctions*, which are joined by *links*, and they all look for the way to a lighthouse. Each one knows only what its neighbors announce, and believes whichever claims the shortest way. Its packets are *parcels*, which follow those beliefs. When you cut a bridge between two islands, the stale claims beyond it prop each other up. The distances count upward, the island swells and reddens, and parcels spin in bright loops until they drop on a pile. At 16, which stands for infinity, the junctions give up and the fog rolls in.

## Running it

    stet run     # serves the page at http://127.0.0.1:8080
    stet test    # runs the tests, which need Chromium and can take over an hour
    stet prove   # runs the proofs

Open that address in a browser that has WebGPU. A tour of eight lessons plays by itself until you touch the chart. The tools are along the bottom, with a *hint* on how to use the chosen one, and a *timeline* for going back. On a laptop, the buttons at the top right run the clock, and open Help and the *logbook*, which records what each cut has cost.

## An example

This cuts a bridge, reads what that cost, and tries the same cut again under a remedy.

1. Press **Pause**, and then **Start over**. Press **Step forward** once, which takes the clock to 0:10.
2. The **Cut** tool is already chosen. Tap the middle of the bridge from Home Island to the Spit, which is the island at the top left of a wide window. Its ends are called Mill and Dune. The line above the chart now says "1 loop. 4 routes lean on nothing, and the count has reached 5."
3. Press **Play**, and watch the Spit count to infinity. Once the clock has reached 0:50, open the **Logbook**. It has the first row below.
4. Press that row's **Try again**, which pauses the page at 0:00. Choose **Split horizon**, and tap each of the Spit's four junctions. The page says "Cut Mill–Dune comes in 10 seconds".
5. Press **Play**. The same cut comes by itself, and this time there's no loop. Once the clock has reached 0:30, the logbook has the second row too, above the first.

| What happened | Remedies | Seconds to settle | Longest loop | Parcels dropped |
|-|-|-|-|-|
| Cut Mill–Dune | None | 27 | 2 | 23 |
| Cut Mill–Dune | Split horizon | 7 | 0 | 5 |

## What's proved, and what's only tested

The program is written in Stet, whose compiler can prove that a rule holds for any network, whatever is done to it. These are the main rules that are proved:

- A junction chooses only from announcements that have really reached it.
- Every marked loop is a true cycle in the current directions.
- Every parcel is accounted for.
- A past moment is shown exactly as it was, and looking at it changes nothing in the logbook.

In the rules below, what follows **Proved** in a paragraph or an item is proved. **Everything else is only tested,** and [a later section](#how-the-rest-is-tested) says how. The proofs have these limits:

- They don't cover the drawing, the buttons, the tour, or which link, junction or moment the pointer means. Of the page's words, they cover only "In truth, there's no way" and whether the logbook gives a plain number of parcels.
- The proofs about junctions, tools and parcels hold as one chart runs forward. Only the logbook is carried over when you start over or change the past, so a parcel that drops again is counted again there.
- Nothing proves that the code can't panic. An index or a range that isn't proved is checked as the page runs.

## The rules

### Junctions and announcements

There's one lighthouse. Every link counts as one *hop*, though a longer one takes longer to cross. Time passes in *ticks*, which are sixty to a second. You can pause the clock, slow it down or speed it up.

About every two seconds, a junction sends its neighbors an *announcement* of how many hops it is from the lighthouse. The last one that was heard from a neighbor is that neighbor's *claim*. A junction's *route* is the distance that it believes, and its *direction* is the neighbor that the route goes through. A distance of 16 means "no way".

- **Proved:** A junction's route is one hop longer than a claim that it has heard from that neighbor. All that it has heard was said by that neighbor, and has had time to cross the link.
- **Proved:** Time passes only in ticks, and a tick loses no announcement. The first one on a link is heard as soon as it has crossed. It's remembered for seven seconds, unless the next arrives, the link is cut or the junction that heard it is restarted.
- **Proved:** At every moment, exactly one junction believes 0, and it's the one with the lighthouse.

### Remedies

A *remedy* changes what a junction says or believes. Each has a brush, which paints it on any junctions, and the Wash brush takes remedies off.

- *Split horizon* never repeats a route to the neighbor it came from.
- *Poison reverse* tells that neighbor that there's no way.
- *Triggered updates* announce each change at once.
- *Hold-down* believes nobody for nine seconds after the way gets worse. Getting the lighthouse ends that at once. The remedy stays painted, and acts afresh when the lighthouse leaves.
- *Sequence numbers* take a longer way only from a newer announcement. The lighthouse numbers its announcements, and that number is passed on with the distance.

These rules hold whichever remedies are painted:

- **Proved:** Painting gives that junction the brush's remedy and leaves its others, except that split horizon and poison reverse replace each other. Washing takes them all off. Neither changes another junction, and nothing else changes a remedy.
- **Proved:** A junction takes the shortest way that it has heard of. Only hold-down and sequence numbers can make it pass one over.
- **Proved:** When a junction speaks, it says what it believes at that tick. The one exception is the neighbor that it goes through, which split horizon tells nothing, and poison reverse tells "no way".
- **Proved:** The junction with the lighthouse is never holding down.
- **Proved:** With sequence numbers, a junction takes a longer way than it once had only if the announcement is newer.

### Loops, trouble and the truth

A route *leans on nothing* if following the directions from it never reaches the lighthouse. A *loop* is a circle of junctions whose directions lead from each to the next. The network is *troubled* while any junction has the wrong distance or any route leans on nothing, and otherwise it has *settled*.

- A loop is marked by burning arcs. Its links bow into a circle, and take a moment to straighten once the fire is out. **Proved:** Every marked loop is a true cycle in the current directions. No cycle is missed, and no junction is in two loops. The arcs are placed along those cycles, and nowhere else.
- **Proved:** No loop is ever made only of junctions that have sequence numbers, even after a restart.
- The line above the chart counts the loops and the routes that lean on nothing. Its "count" is the highest distance on those routes.

A network that's left alone comes to believe the true distances, with two exceptions:

- A junction whose shortest real way is 16 hops or more is *too far*. Infinity is still the right distance for it to show, so it isn't trouble. Once the network has settled, the line above the chart counts such junctions.
- Sequence numbers may keep a longer way for good. They refuse a shorter way whose news is always older, as it can be over a chain of very long links that you've built. That refusal is what rules out loops, so a restart doesn't end it. Such a junction has the wrong distance, so the network stays troubled.

### Parcels

Junctions send parcels by themselves, and you can *pour* in more by pressing a junction with the Parcels tool. A parcel has twenty hops to spend, and each *leg* of its journey takes it along one link. At a junction with no way it waits, which uses up its hops too. The *account* on the page counts the parcels.

- **Proved:** The account always adds up, as sent = delivered + traveling + dropped. A tick moves each parcel once, and never loses or doubles one.
- **Proved:** A parcel is delivered only at the lighthouse, and dropped only when it has no hops left. Each leg that a junction sends it on costs one hop, and follows that junction's direction if it has one.
- **Proved:** In the middle of a leg, a parcel keeps its link and its hops, and moves one step at each tick. If that link is cut, it turns back unless it's past the middle, so it never crosses a cut.
- The account counts a dropped parcel at once, and the pile counts it when it lands. **Proved:** No parcel ever leaves the pile.

### Cutting and mending

With Cut, tap a link or slash across it to cut it, and tap a cut link to *mend* it. The two ends of a cut notice it at once, and the announcements on that link are lost.

- **Proved:** A cut closes both directions of its link, and mending opens both. Neither touches another link, and nothing else cuts or mends one, except that building along a cut link mends it. No announcement is on a cut link, and no junction points across one.

### Building

With Build, drag from one junction to another. A new link has two limits, in the units of a chart that's 184 by 100. It's at most 60 long, and it passes at least 3.5 from the middle of every other junction.

- If you let go on a junction that can't be linked, the page gives the first reason that applies: they're already linked, they're too far apart, or the link would pass too near a junction. It names the one that's nearest the line. Letting go on the sea, or where the drag began, gives no reason.
- The reason takes the place of the tool's hint, or of any other notice there. It stays while the clock runs, until you touch the chart, choose a tool, move along the timeline or begin a new chart.

### Moving the lighthouse

With Lighthouse, tap a junction. The old and new places notice at once, even while paused. The old one chooses from what it has already heard, under its own remedies.

- **Proved:** The lighthouse goes where it's moved, and nothing else moves it. A move changes no announcement, and no junction but the old place and the new.

### Restarting a junction

With Restart, whose key is R, tap a junction. It restarts once, as it's touched, even while paused, and a ring spreads from it. It learns again from the announcements that arrive afterward, including those already on their way.

- **Proved:** Just after a restart, that junction has no neighbor's claim and isn't holding down. It has no route unless it has the lighthouse, when it still shows 0. Its links, cut or whole, its remedies, the parcels and every announcement that's on its way are as they were. No other junction changes, so its neighbors keep what it said.
- **Proved:** If it has no claim to forget and isn't holding down, nothing changes. A neighbor's "no way" counts as a claim.
- It keeps its usual turns to speak. With triggered updates, losing its route is announced like any change.
- It remembers the best way that it has ever had, and how new that was. Only sequence numbers look at this, whether they're painted before the restart or after. Without it, the junction would fall for its own echo. So with them it isn't quite as if just switched on.

### Cards

Rest the pointer on a junction to see its *card*, which says what it has heard and how wrong it is.

- With any tool or pointer, the junction is marked on the chart, and its neighbors are named, for as long as its card is open. A junction across a cut link is still a neighbor.
- The card stays clear of the junction, the neighbors and their names, unless a very small window or links that you've built leave it no room.
- The card of a junction that's too far always says so, as in "In truth, it's 18 hops away, too far to count."
- **Proved:** A card says "In truth, there's no way" only if no chain of uncut links leads to the lighthouse. The true distances are those of the shortest chains, however long.

### The timeline

An *edit* is a cut, mend, build, restart or move of the lighthouse, whether it's yours or the tour's. The timeline marks each one. Start over and Take the tour begin a *new chart* without asking, which has an empty timeline and a new account of parcels.

**Looking back.** Dragging the timeline pauses, shows that moment, and says how far back it is. Now returns to the present. Play shows again all that happened, and goes on live from the present.

- **Proved:** The timeline keeps five minutes, and no more. It loses a moment sooner only if the past is changed or a new chart begins.
- It's checked on every call that the tick shown is the one that was asked for. **Proved:** A past moment is shown exactly as it was, with its links, remedies, beliefs, announcements, parcels, account, pile and graph of distances.
- The ground, the fog and a loop's links go on easing into place at a past moment, as they do in any pause.
- A drag shows a tick with all that was done at it, and catches on a whole second of the chart's time when it's near one.
- Playing on from within the present's own tick, as when you cut a link, step back and press Play, returns to the present. **Proved:** Playing on from an earlier tick goes through the same ticks again, up to the present's.
- Looking back, stepping through the past and watching again leave the marks and the tour alone, and anything that's still to happen. **Proved:** They never change the logbook, or the present's network, parcels and graph.

**Stepping.** There's a *stop* just after each tick that changes a junction's distance or direction, and just before and just after each edit. Step back and Step forward pause, and go to the nearest stop that way. The junctions that changed there are ringed and listed.

- A step goes ten seconds at most. **Proved:** Step back keeps to that, and never goes before the timeline's start.
- A step through the past ends at the present. From there, Step forward runs the world on.
- The list takes the place of the tool's hint, as the two notices below do. They have about two lines, and scroll if they need more.

**Changing the past.** An edit, painting, washing or pouring at a past moment makes that moment the present. What came later is gone, except that after painting, washing or pouring, the later edits and pourings are *still to come*, each at its own tick.

- **Proved:** The new present is the moment that was shown with that one change. No announcement or parcel from the discarded future remains, so every parcel is still accounted for.
- Which actions count as edits is only tested. **Proved:** An edit or a painting that would change nothing leaves the timeline as it is. Any other edit of your own cancels all that's still to come.
- A notice announces the next edit that's still to come, counting from the moment that's shown.
- A remedy can leave a restart that's to come with nothing to forget. It's still announced, but then changes nothing, so it has no mark or stop, and isn't logged.
- Dragging the timeline, stepping, Now, Next and Try again let go of a stroke that's under way, so it can't change the past by accident.

### The logbook

The logbook always shows the present, with every cause and remedy in full. Each cut, restart or move of the lighthouse begins an *entry*. Cuts within a second of the first share one, and the others never do. The latest fifty entries are kept, and a reload begins with none.

An entry is *timed* until the next one begins, a link is mended or built, a new chart begins, or the past is changed. Its *trouble* is the troubled ticks for which it's being timed. If its timing ends before the network has settled, it's marked as *interrupted*.

- If the network was already troubled just before an entry's edit, its cause is followed by "(began in earlier trouble)", and then by any other mark. Its seconds and longest loop then include what was left of that trouble. Cuts that share an entry are judged by the first of them.
- An entry's *own* junctions are the ends of its cuts, the restarted junction, or the lighthouse's old and new places. It names the remedies on those and their neighbors, at its edit and at each tick of its trouble. At each of those ticks, junctions that have the wrong distance count too, with their neighbors. Remedies elsewhere aren't named.

A new chart begins a new *era* of the logbook, and so does changing the past. Edits and dropped parcels that happen again then count afresh, and never share an earlier era's entry.

- **Proved:** A new era keeps every entry as it was, except that one that hadn't settled is interrupted. Nothing that's done afterward changes one of them, and only the oldest of fifty can be lost.
- Judging whether a tick is troubled, and when an entry's timing begins and ends, are only tested. **Proved:** A dropped parcel, poured or not, is *charged* to its era's latest entry that had trouble while the parcel was on its way, whenever it drops. If there's none, it's charged to no entry, and it's never charged to two.
- A settled entry's parcels read "at least 13" while its count may still grow, and for good if its era ends then. The column still sorts by number. Unsettled and interrupted entries, and the tour's captions, give the plain number so far.
- **Proved:** A settled entry of this era shows a plain number just when no parcel on its way would be charged to it. That number then changes only if its trouble comes back.

**Try again.** An entry has this button while its first edit is in the timeline's past. It pauses ten seconds before that edit, with whatever was done at that tick. If you paint a remedy and press Play, the same edit comes at the same moment. If the timeline is too short, it goes to its first tick, though never past the edit, and a notice warns that a remedy may not take hold in time.

### The tour

Each of the eight lessons cuts one bridge, and most paint a remedy on its island first. The tour plays until you press Explore, touch the chart in the present, or change its past.

- Next shows the next lesson at once, and acts from the present even if you were looking back.
- That lesson's cut waits at least ten seconds, and until every junction believes the truth and no claim is left over from before. So a lesson's cut is always tried again in that lesson, with its remedies painted.
- The tour mends a bridge and paints its next lesson in one go, so the stop after that mend has the new remedies.
- A past moment has its own caption.

### Fingers and keys

- A finger may slip by less than eight pixels and still tap.
- With Cut, hold a finger still for half a second of real time, to see the card of the nearest junction within 24 pixels. Lifting a held finger cuts and mends nothing, even if no junction was near. If it moves on by eight pixels or more, that's a slash like any other.
- Every tool works without a mouse. Tab to the chart, and the arrow keys move a crosshair, farther with Shift. Space or Enter taps, and holding it drags. Help lists the shortcuts.
- Comma and period step back and forward, and End is Now. With the focus on the timeline, the arrows move it by a second, Page Up and Page Down by ten, and Home goes to its start.

## How the rest is tested

Many tests *meddle*, which means that they cut, mend, build, move, paint and restart at random. Four slow models work out the right answers separately from the code.

- A bookkeeper checks the logbook's remedies, parcels, "at least" and "(began in earlier trouble)" at every tick of meddling, pouring and starting over. An entry's seconds and longest loop are tried on worked cases.
- A diarist keeps every moment. It checks where a drag, a step and Try again go, which junctions a stop lists, the marks, and what's still to come.
- A surveyor checks that Build makes a link or gives the right reason, for every pair of junctions.
- A slow search checks who is too far, on charts that are cut down to one way for each junction.
- After meddling, the tests check that announcements keep coming, that the network settles, and that a restarted junction's card lists no claim. At every tick of it, they check the line above the chart, and that no parcel jumps along a link.
- Each lesson has to turn out as its captions say, and make its cut within 30 seconds. That's tried for twelve rounds of the tour, for Next at every third second of each lesson, and for random runs of presses. Lesson 8 counts to 5 in those twelve rounds. Elsewhere the junction Ivy alone may reach 6, and only from a newer announcement.
- The page's tests open it in Chromium, work it by mouse, finger and keys, read its text and look at its pixels. They measure the cards, the logbook, the timeline and the controls in windows of many sizes, and they run the example above. In each frame, parcels may hide one step of a burning loop from them.

Those tests use a software GPU and simulated fingers. The page hasn't been run on a real GPU, so its frame rate there is unknown.

## The code

It's all in site/src.

| Part | What it does |
|-|-|
| rules/ | It has the network and the parcels, in whole numbers. Start with network.stet. |
| world.stet | It runs those on the islands of chart.stet. `World.apply` does each of the deeds in deed.stet, which says whether one changes anything and how it's logged. |
| logbook.stet | It times the entries and charges them with parcels. entry.stet has one entry, and its words. |
| recording.stet | It keeps a copy of the world from each second, and replays from there. |
| timeline.stet | It plays the recording, and changes its past. agenda.stet has the tour and what's still to come, stops.stet has the marks and stops, and seeking.stet chooses the moment to go to. |
| hand.stet, tour.stet | They ask for deeds. The mouse, a finger and the crosshair all work the same hand. |
| session.stet | It holds the page's state. notices.stet says what replaces the hint, and for how long. |
| scene/ | It draws the world, with a file for each kind of thing. Start with scene.stet. stage.stet fits the chart to the window, and lists the rings round a junction. |
| views/ | It has the words and buttons that lie over the picture. |

Some files are only there for the proofs, and are kept apart from the code that they check. They are effects.stet for deeds, audit.stet for the logbook, replaying.stet for the recording, and hearsay.stet, wiring.stet and cure.stet in rules/.

A file's tests are beside it, and restarting.tests and trying_again.tests follow those subjects through several files. page_tests/ has every test that opens the page, in a file for each subject. test_models/ has the four slow models, and test_helpers/ has what the tests share.

The page uses Stet's look, icons, dialog, tooltips, shortcuts, floating panel and data table. It leaves out extra/zoomable and extra/gestures, since the whole chart always fits, a drag is a brush stroke, and gestures has no long press. It leaves out toasts, since the captions, the timeline's notices and Build's reasons have to stay while they're true. The timeline is the browser's own slider, since widgets/range_slider has two thumbs. It leaves out extra/undo, which would keep a whole world for each of 18,000 ticks.
