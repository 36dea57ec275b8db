# What Blocked the Drain

This page shows about a hundred thousand specks of clay, chaff, bead dust and ash washing through the drains of an imagined Mohenjo-daro. They settle in layers behind things that people have lost. You can read the layers to learn who swept what, and then pull them loose and watch where they go. The streets and households are invented, and the page says so.

## The words that it uses

- A **clog**, or blockage, is the specks that are stuck at one corner of a drain, and whatever they're stuck on.
- A **diary** is a clog read in the order that its specks arrived, with the oldest at the bottom.
- A **stripe** is one band of a diary. It's mostly one material, swept on one day.
- To **pluck** is to pull out what's at the bottom of a clog, which frees all its specks. To **rake** is to free just one stripe.
- An **old diary** is the record that's kept of what one pluck or rake freed.
- A **find** is a lost thing that you've plucked out, such as a toy cart's wheel.
- **Old silt** is any speck that has been freed from a clog. The rest are fresh.
- A **caked speck** is old silt that clings to the next clog that it meets. Every third speck that's freed is caked.
- A **clod** is a clog of caked specks, with no lost thing under it. Until its first speck comes, it has **yet to form**.

## Running it

It's written in Stet, and needs Node 22.15 or later. The tests need Chromium too.

    stet run --watch    # serves it at http://127.0.0.1:8080
    stet prove          # proves the claims
    stet test           # runs the tests

Here is a first visit.

1. Choose Fish Lane from the list of blockages. Its diary has 8,208 specks in 26 stripes, with a clay die at the bottom.
2. Pick any stripe. The city fades, leaving those specks and the routes back to their houses.
3. Press "Pluck it out". The die is now a find, and the specks go down the street.
4. Within a minute, the panel says that 2,736 of them are stuck at Ferry Street. Choose "2,736 at Ferry Street" to read the clod that they've made.

## Using it

**Getting about.** Open a clog from the map or the list. Drag to move the map, and scroll or pinch to zoom. A double click on the map counts as one click. J and K step through the stripes, and Escape steps back. On any screen from 360 by 340 up, the map and a diary's stripes are each at least 130 pixels high. The page scrolls up and down if it has to, and never sideways.

**Time.** Every visit begins on the same morning of day 13, and nothing is saved. A day lasts 12 seconds at the usual speed. P pauses, and holding it counts as one press. If you've asked your device for less motion, the page opens paused. A pluck always sets time going at its usual speed, and a rake leaves the speed alone.

**Filters.** You can filter by material, house or day. The day is when a speck was swept, though a diary is dated by when its specks arrived. "Who swept" ranks the households, and marks those who cooked for a feast. The day bars follow today, unless you've paged back, chosen a day, or have the pointer or the focus on them.

A filter narrows the specks that an old diary lights and the figures for where they are, and each entry in the lists says how many of its specks match. It doesn't narrow a picked stripe, a rake, or where specks last lay. The filter's card, the day bars and "Who swept" always count the whole city.

**What a clog catches.** A clog catches only a share of what reaches it, and stops growing when its stretch of drain is full. The rest seeps through, and so does a speck that's too close behind another to land on top of it. A speck that's seeping through a clog is out of sight, unless it's being followed.

**Plucking and raking.** Freed specks slip past whatever blocks their own corner. The caked ones lodge at the next corner that has room, on a clod if nothing else is there. If that corner fills up, they go on to the one after.

A rake frees the picked stripe, and gives no find. The layers above it slide down, and the clog stays open with that much room again. Its stripes are read afresh, so two like ones that now touch may join. A clog's only stripe has to be plucked.

Like stripes or clogs that are freed together both lodge, whichever corners they leave. Raked specks go a little faster the more they leave behind, and whatever is freed later is hurried just enough that the two don't travel side by side.

**Clods.** A clod is put down to the pluck or the rake that last broke its bottom speck loose, so that can change if its bottom stripe is raked out. Plucking a clod doesn't count, and its specks keep the blame that they had. A clod that has yet to form isn't in the list or on the map, and can't be plucked, though the news of a pluck can open it.

**Finds.** To start a clog of your own, drop a find at any corner with no stuck speck and no lost thing. Caked specks that are on their way there then lodge on it.

**Old diaries.** Each rake, and each pluck that frees any specks, is kept for the visit under "Old diaries", latest first. An old diary reads as it did then, and can't be plucked or raked. A raked one says that it's just a stripe, and what it lay above.

An old diary, its picked stripe and the news of a pluck each follow their own specks. They light just those, count them as moving, stuck or washed out, and list the corners where they're stuck, upstream first. A picked stripe also shows its routes to the old corner, and the map tags each corner where its specks are stuck with their count.

A clog or an old diary that holds old silt also looks back, and so does its picked stripe. It says which old diaries that silt last lay in, most first and then latest first, and how much came fresh.

## Limits and measurements

- **Browsers.** Stet's pages are experimental, and this one has been tried only in Chromium, with phones emulated.
- **Crowding.** When much is freed at one instant, some caked specks seep through. Raking Fish Lane's oldest stripe 25 times loses 296 of 2,656, or a ninth. Two large clogs from facing streets lost up to 7% each. In 260 random bursts of up to 50 rakes and two plucks, the worst lost an eighth in all, and the worst stripe lost 6 of its 16. Worse may be possible.
- **Frame rate.** With no GPU, the whole city ran at about 48 frames a second in Stet's profiler, and at about half that while the camera glided or the city faded.
- **Long visits.** Every day is kept so that it can be filtered, and the page slows over hours. A frame took an eighth longer after one hour, and half as long again after eight.
- **Many old diaries.** Only the open one is followed. A frame took 14 ms with none kept, 14 to 17 with 23 of them, and 15 to 18 with the largest open. After the 160 rakes that the opening city allows, it took 13.
- **Tags.** On a small map, some tags and drop buttons overlap until you zoom, and the map's edge can cut off a house's tag.
- **Forced colors.** With forced colors, the day bars, the stripes' bands and the materials' dots are blank.
- **Apostrophes.** Typing Carters’ with a curly apostrophe, as some phones do, finds no house.

## What's proved, and what's only tested

The proofs are about site/src/rules/. They take three one-line definitions as given: a moving speck's height (`Speck.height_at`), a stuck one's (`Corner.height_of`), and which day it is (`day_of`).

Three things lie outside the proofs, for all the rules below:
- **What the page shows is only tested.** The proofs stop at the figures and lists that the rules hand to it. They don't cover what's drawn or worded, or that the page asks about the filter, diary and stripe that you chose.
- **That specks stick at all is only tested.** The proofs would allow a clog that caught nothing. What clogs catch, before and after a rake, is compared with a plain model.
- **Where one stripe ends and the next begins is only tested.** The proofs hold wherever those lines are drawn.

**Every speck keeps its true source.**
- Proved: each sweeping (the specks that a house sweeps in at one time) starts in that house's yard, and its house, material, day and size never change. A speck keeps that source when it sticks and when it comes loose, and can only be stuck downstream of its own yard.
- Proved: a stripe says exactly how many of its specks came from each source, and names no other source. It lists its houses from most specks to fewest, and is named first for its commonest material.
- Only tested: that each house sweeps just when it should, that each house drains by its own lane, when a stripe is called mixed or marked as after a feast, and which specks and routes a stripe lights up.

**Every speck is moving, stuck or washed out.**
- Proved: each speck that was swept is in just one of those places, and there are no others, whatever is done and in whatever order. A speck is washed out just when it's down to the river.
- Proved: the totals for the city, for a filter and for each house count just the sweepings that match, and add up to what was swept. "Who swept" has one row for each house that swept any of what the filter asks for, and no others.

**Layers lie strictly in order of arrival.**
- Proved: no speck lies on top of one that landed after it, even by a fraction of a millisecond. Two may land at the same instant. Each is dated by when it landed, and isn't stuck before then.
- Proved: a speck is only ever laid on top, and a clog loses no layer unless it's plucked or raked. It keeps its corner and the thing at its bottom until it's plucked. Only a clod that has yet to form gives way to a find.
- Proved: the stripes cover every layer once, in order. So do the days on the ruler, and each layer is marked with the day that it arrived.
- Only tested: that a clog gets the same layers however the time is cut into frames. That includes the things that are lost during a visit, and the clods that a full clog overflows to.

**A plucked diary unravels, and some of it lodges.**
- Proved: a pluck sets every speck of the diary moving, and none sticks again at the corner that it has just left. Every third speck is caked, starting with the oldest.
- Proved: when a clog is plucked, is raked or fills up, a clog or a clod is waiting further down for its caked specks, if any corner that's still ahead of them has room.
- Proved: a clod holds only caked specks, and is only put down to a pluck or a rake that one of them is marked with.
- Only tested: that a speck is marked with the pluck or the rake that freed it. So is that the clod is at the nearest such corner, and that caked specks lodge there, even when like ones are freed together from any two corners. Not all of them do when they come down crowded together.

**A corner takes a find just when nothing is stuck there and no lost thing lies there.**
- Proved: dropping a thing that you've found works just then, and starts a clog there with that thing at its bottom. No speck moves, and no other corner changes. A drop that's refused changes nothing.
- Only tested: that just those corners have a drop button, and that caked specks lodge on the find.

**A rake frees exactly the picked stripe's specks, and no others.**
- Proved: it sets every speck of the stripe moving, as the stripe is at that instant, and no other. They keep their sources, every third is caked, and none sticks again at that corner. The clog keeps the thing at its bottom and all its other layers, in order. The other clogs and your finds are unchanged.
- Proved: any stripe of a clog can be raked, unless it's the only one. A rake that's refused changes nothing.
- Only tested: that an old diary offers no rake.

**An old diary's stripes never change, whatever happens afterwards.**
- Proved: plucking a clog that holds any specks adds one old diary, with the clog's own stripes and specks and the time of the pluck. Any other pluck adds none. A rake adds one that's marked as raked, with just that stripe, its specks and the time. Running time, plucking, raking and dropping a find leave the earlier ones just as they were.
- Only tested: that the list has the latest first, and that each entry opens its own diary.

**Each speck of an old diary is counted in it just once, where it really is.**
- Proved: each of its specks that matches the filter is counted where it is now: moving, stuck at a named corner, or washed out. No other speck is counted. Each corner that has any is listed once, upstream first.
- Proved: given some specks to light, the filter keeps just those that match.
- Proved: in looking back, each speck is counted once, as fresh or under the diary that it was traced to, and the diaries go from most to fewest and then latest first.
- Only tested: tracing a speck to the last diary that it lay in, which is compared with a plain model through random plucks, rakes and drops. So are lighting the right diary's specks, the tags on the map, and the counts of matches in the lists.

**Keeping or reading old diaries never changes the city's own counts.**
- Proved: a pluck or a rake leaves the drains just as it would if nothing were kept, and the city's counts are taken from the drains alone. The rules that read an old diary can't change anything.
- Not proved: that running time and dropping a find take no notice of the old diaries.

**Nothing travels uphill.**
- Proved: every drain falls toward the river and never changes, time never runs backward, and a moving speck only sinks. Sticking doesn't lift a speck, and a pluck or a rake starts it from just where it lay. The layers that a rake leaves stay put or slide down.
- Only tested: that a clog's heights lie within the drain above its corner, and turning a speck's height into a place on the canvas. A test also follows every speck through five plucks, and another through three rakes.

**The rules don't panic.**
- Proved: opening the city, running its time, plucking, raking, dropping a find, and surveying the clogs and sweepings all end without a panic. That assumes enough memory, and that Stet's library works as it says.
- Proved: counting where an old diary's specks are, and where they last lay, doesn't panic.
- Checked at run time: that a find is dropped at one of the city's corners, and that the specks to be counted were really swept.
- Only tested: that the rest doesn't panic, which includes the filters' totals, the painting and the views.

The page tests read back the ledger, a diary, a rake, the old diaries, the filters, the table and some pixels. They also try the wheel, a pinch, a canceled drag, double clicks, a held key, a pause, a half-typed name, forty sizes of screen and random clicking.

## The code

In site/src/, rules/ has the city and its specks, with no vars or views. Start with flow.stet, which holds everything that's in the drains. Then silting.stet works out what each clog catches, loosening.stet says how specks come loose, lodging.stet finds caked specks somewhere to lodge, and town.stet runs them all.

paint/ draws the two canvases, views/ has the markup, and the files beside them hold the page's state. The heights for small screens are explained in site/style.css. The tests of the rules share rules/visits.tests and rules/helpers.tests, and the page tests share visitor.tests.

It uses Stet's look, icons, tabs, combobox, dialog, tooltips, shortcuts, data table, gestures and zoom buttons. It leaves three parts that might have fitted:
- `Zoomable` enlarges a finished picture, and the specks have to be drawn afresh at each zoom.
- `panes` would add a divider to a panel that's no better at another width, and that moves under the map on a phone.
- `toasts` go away, and the news of a pluck or a rake should stay while the next corner fills.

A diary is a list and not a data table, since it must never be sorted.
