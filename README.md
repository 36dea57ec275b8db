# What Blocked the Drain

About a hundred thousand specks wash through the drains of an imagined Mohenjo-daro, and settle into striped clogs that you can read layer by layer and then pull loose. The streets and households are invented, and the page says so.

It's written in Stet, whose pages are experimental, and has been tried only in Chromium.

    stet run --watch    # serves it at http://127.0.0.1:8080
    stet prove          # proves the claims
    stet test           # runs the tests, which need Node 22.15 or later and Chromium

## Using it

- **Open a blockage** from the map or the list. Drag to move, and scroll or pinch to zoom.
- **Pick a stripe.** The city fades, leaving its specks and the routes back to their houses. J and K step through the stripes, and Escape steps back.
- **Filter** by material, house or day. "Who swept" ranks the households, and marks those who cooked for a feast.
- **Pluck out** what lies at the bottom. The diary unravels, and its caked specks lodge at the next corner that has room. If that fills up, they go on to the one after. Drop what you found at any corner with no stuck speck and no lost thing, to start another. Caked specks that are on their way there then lodge on it.
- **Rake out** a picked stripe. All of it unravels as a plucked diary does, whatever the filter. The layers above it slide down, and the clog has that much room again. The clog stays open, the speed stays as it was, and there's no find. A clog's only stripe has to be plucked.
- **Read an old diary.** Each rake, and each pluck that frees any specks, is kept for the visit under "Old diaries", latest first. It reads as it did then, and can't be plucked or raked. A raked one says that it's just a stripe, and what it lay above.
- **Follow its specks.** An old diary, its picked stripe and the news of a pluck light just their own specks, and count them as moving, stuck or washed out. The corners where they're stuck are listed upstream first. A picked stripe also shows its routes to the old corner, and the map tags each corner where its specks are stuck with their count.
- **Look back.** A clog or an old diary that holds old silt says which old diaries that last lay in, most first and then latest first, and how much came fresh. So does its picked stripe.

A filter narrows an old diary's lit specks and the figures for where they are, but a picked stripe always shows whole. While a filter is on, each entry in the lists says how many of its specks match. The filter's card, the day bars and "Who swept" always count the whole city, and looking back isn't filtered. A speck that seeps through a clog is out of sight, unless it's one that's being followed.

On any screen from 360 by 340 up, the map and a diary's stripes are each at least 130 pixels high. The page scrolls up and down if it has to, and never sideways.

A day lasts 12 seconds. P pauses, and holding it counts as one press. The day bars follow today, unless you've paged back, chosen a day, or have the pointer or the focus on them. Every visit begins on the same morning of day 13, and nothing is saved. If you've asked your device for less motion, the page opens paused. A pluck always sets time going at its usual speed, and a rake doesn't. A double click on the map counts as one click.

A clog catches only a share of what reaches it, and stops growing when its stretch of drain is full. The rest seeps through, and so does a speck that's too close behind another to land on top of it. The clod that a pluck or a rake leaves catches only old silt, and what's plucked or raked slips past whatever blocks its own corner. A clod is put down to the pluck or the rake that broke its bottom speck loose, so that can change if its bottom stripe is raked out. Plucking a clod doesn't count, and its specks keep the blame that they had. A diary is dated by when specks arrived, and the day filter goes by when they were swept.

After a rake the clog's stripes are read afresh, so two like ones that now touch may join. Raked specks are out of sight while they seep through the rest of their clog. They go a little faster the more they leave behind.

Like stripes or clogs that are freed together both lodge, whichever corners they leave: the later one is hurried just enough that they don't travel side by side. What comes down together can still be crowded, and then some caked specks seep through. Raking Fish Lane's oldest stripe 25 times at one instant loses 296 of 2,656, or a ninth. Two large clogs that were plucked together from facing streets lost up to 7% each. In 260 random bursts of up to 50 rakes and two plucks at one instant, the worst lost an eighth in all, and the worst stripe lost 6 of its 16. Those are the worst that were found, and not limits.

Every day is kept, so that any of them can be filtered, and the page slows over hours. With an hour's sweepings a frame took an eighth longer, and with eight hours' half as long again. Every old diary is kept too, but only the open one is followed. With 23 of them, a frame took 14 to 17 ms, where it took 14 after the same plucks with none kept. With the largest open, it took 15 to 18. After the 160 rakes that the opening city allows, it took 13.

## The rules that it keeps

The proofs are about site/src/rules/. They take three one-line definitions as given: a moving speck's height (`Speck.height_at`), a stuck one's (`Corner.height_of`), and which day it is (`day_of`).

Three things are only tested, for all the rules below:
- **What the page shows.** The proofs stop at the figures and lists that the rules hand to it. They don't cover what's drawn or worded, or that the page asks about the filter, diary and stripe that you chose.
- **That specks stick at all.** The proofs would allow a clog that caught nothing. What clogs catch, before and after a rake, is compared with a plain model.
- **Where one stripe ends and the next begins.** The proofs hold wherever those lines are drawn.

**Every speck keeps its true source.**
- Proved: each sweeping (the specks that a house sweeps in at one time) starts in that house's yard, and its house, material, day and size never change. A speck keeps that source when it sticks and when it comes loose, and can only be stuck downstream of its own yard.
- Proved: a stripe says exactly how many of its specks came from each source, and names no other source. It lists its houses from most specks to fewest, and is named first for its commonest material.
- Only tested: that each house sweeps just when it should, that each house drains by its own lane, when a stripe is called mixed or marked as after a feast, and which specks and routes a stripe lights up.

**Every speck is moving, stuck or washed out.**
- Proved: each speck that was swept is in just one of those places, and there are no others, whatever is done and in whatever order. A speck is washed out just when it's down to the river.
- Proved: the totals for the city, for a filter and for each house count just the sweepings that match, and add up to what was swept. "Who swept" has one row for each house that swept any of what the filter asks for, and no others.

**Layers lie strictly in order of arrival.**
- Proved: no speck lies on top of one that landed after it, even by a fraction of a millisecond. Two may land at the same instant. Each is dated by when it landed, and isn't stuck before then.
- Proved: a speck is only ever laid on top, and a clog loses no layer unless it's plucked or raked. It keeps its corner and the thing at its bottom until it's plucked. Only a clod that has yet to form gives way to a find.
- Proved: the stripes cover every layer once, in order. So do the days on the ruler, and each layer is marked with the day that it arrived.
- Only tested: that a clog gets the same layers however the time is cut into frames. That includes the things that are lost during a visit, and the clods that a full clog overflows to.

**A plucked diary unravels, and some of it lodges.**
- Proved: a pluck sets every speck of the diary moving, and none sticks again at the corner that it has just left. Every third speck is caked, starting with the oldest.
- Proved: when a clog is plucked, is raked or fills up, a clog or a clod is waiting further down for its caked specks, if any corner that's still ahead of them has room.
- Proved: a clod holds only caked specks, and is only put down to a pluck or a rake that one of them is marked with.
- Only tested: that a speck is marked with the pluck or the rake that freed it. So is that the clod is at the nearest such corner, and that caked specks lodge there, even when like ones are freed together from any two corners. Not all of them do when they come down crowded together.

**A corner takes a find just when nothing is stuck there and no lost thing lies there.**
- Proved: dropping a thing that you've found works just then, and starts a clog there with that thing at its bottom. No speck moves, and no other corner changes. A drop that's refused changes nothing.
- Only tested: that just those corners have a drop button, and that caked specks lodge on the find.

**A rake frees exactly the picked stripe's specks, and no others.**
- Proved: it sets every speck of the stripe moving, as the stripe is at that instant, and no other. They keep their sources, every third is caked, and none sticks again at that corner. The clog keeps the thing at its bottom and all its other layers, in order. The other clogs and your finds are unchanged.
- Proved: any stripe of a clog can be raked, unless it's the only one. A rake that's refused changes nothing.
- Only tested: that an old diary offers no rake.

**An old diary's stripes never change, whatever happens afterwards.**
- Proved: plucking a clog that holds any specks adds one old diary, with the clog's own stripes and specks and the time of the pluck. Any other pluck adds none. A rake adds one that's marked as raked, with just that stripe, its specks and the time. Running time, plucking, raking and dropping a find leave the earlier ones just as they were.
- Only tested: that the list has the latest first, and that each entry opens its own diary.

**Each speck of an old diary is counted in it just once, where it really is.**
- Proved: each of its specks that matches the filter is counted where it is now: moving, stuck at a named corner, or washed out. No other speck is counted. Each corner that has any is listed once, upstream first.
- Proved: given some specks to light, the filter keeps just those that match.
- Proved: in looking back, each speck is counted once, as fresh or under the diary that it was traced to, and the diaries go from most to fewest and then latest first.
- Only tested: tracing a speck to the last diary that it lay in, which is compared with a plain model through random plucks, rakes and drops. So are lighting the right diary's specks, the tags on the map, and the counts of matches in the lists.

**Keeping or reading old diaries never changes the city's own counts.**
- Proved: a pluck or a rake leaves the drains just as it would if nothing were kept, and the city's counts are taken from the drains alone. The rules that read an old diary can't change anything.
- Not proved: that running time and dropping a find take no notice of the old diaries.

**Nothing travels uphill.**
- Proved: every drain falls toward the river and never changes, time never runs backward, and a moving speck only sinks. Sticking doesn't lift a speck, and a pluck or a rake starts it from just where it lay. The layers that a rake leaves stay put or slide down.
- Only tested: that a clog's heights lie within the drain above its corner, and turning a speck's height into a place on the canvas. A test also follows every speck through five plucks, and another through three rakes.

**Panics.**
- Proved: opening the city, running its time, plucking, raking, dropping a find, and surveying the clogs and sweepings all end without a panic. That assumes enough memory, and that Stet's library works as it says.
- Proved: counting where an old diary's specks are, and where they last lay, doesn't panic.
- Checked at run time: that a find is dropped at one of the city's corners, and that the specks to be counted were really swept.
- Only tested: that the rest doesn't panic, which includes the filters' totals, the painting and the views.

The page tests read back the ledger, a diary, a rake, the old diaries, the filters, the table and some pixels. They also try the wheel, a pinch, a canceled drag, double clicks, a held key, a pause, a half-typed name, forty sizes of screen and random clicking. With no GPU, the whole city ran at about 48 frames a second in Stet's profiler, and at about half that while the camera glided or the city faded.

## The code

In site/src/, rules/ has the city and its specks, with no vars or views. Start with flow.stet. paint/ draws the two canvases, views/ has the markup, and the files beside them hold the page's state.

It uses Stet's look, icons, tabs, combobox, dialog, tooltips, shortcuts, data table, gestures and zoom buttons. It leaves three parts that might have fitted:
- `Zoomable` enlarges a finished picture, and the specks have to be drawn afresh at each zoom.
- `panes` would add a divider to a panel that's no better at another width, and that moves under the map on a phone.
- `toasts` go away, and the news of a pluck or a rake should stay while the next corner fills.

A diary is a list and not a data table, since it must never be sorted.
