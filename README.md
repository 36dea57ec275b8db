# What Blocked the Drain

About a hundred thousand specks wash through the drains of an imagined Mohenjo-daro, and settle into striped clogs that you can read layer by layer and then pull loose. The streets and households are invented, and the page says so.

It's written in Stet, whose pages are experimental, and has been tried only in Chromium.

    stet run --watch    # serves it at http://127.0.0.1:8080
    stet prove          # proves the claims
    stet test           # runs the tests, which need Node 22.15 or later and Chromium

## Using it

- **Open a blockage** from the map or the list. Drag to move, and scroll or pinch to zoom.
- **Pick a stripe.** The city fades, leaving its specks and the routes back to their houses. J and K step through the stripes, and Escape steps back.
- **Filter** by material, house or day. "Who swept" ranks the households, and marks those who cooked for a feast.
- **Pluck out** what lies at the bottom. The diary unravels, and some of it lodges at the next corner that has room. Drop what you found at any clear corner to start another.

A day lasts 12 seconds, and P pauses. Every visit begins on the same morning of day 13, and nothing is saved. If you've asked your device for less motion, the page opens paused. A pluck always sets time going at its usual speed.

A clog catches only a share of what reaches it, and stops growing when its stretch of drain is full. The rest seeps through. The clod that a pluck leaves catches only old silt. A diary is dated by when specks arrived, and the day filter goes by when they were swept.

## The rules that it keeps

The proofs are about site/src/rules/, and cover calls that return. They don't show that nothing panics, or what's drawn.

**Every speck keeps its true source.**
- Proved: once a sweeping is in the drains, its house, material, day and size never change. A speck counts to the same sweeping when it sticks and when it comes loose, and can only be stuck where its yard's water passes.
- Only tested: that each house drains by its own lane, and that the names and routes shown for a stripe are those of its specks.

**Every speck is moving, stuck or washed out.**
- Proved: for each sweeping, those three add up to what was swept, whatever is done and in whatever order. So do the totals for the city, for a filter and for each house. A speck is washed out just when it's down to the river.
- Only tested: which specks a filter admits, which house a row is credited to, and the figures on the screen.

**Layers lie strictly in order of arrival.**
- Proved: a speck is only ever laid on top, never over one that arrived later, and is never dated before it got there. The stripes cover every layer once, in that order.
- Only tested: choosing which specks are caught and working out the moment that each arrives, where one stripe ends and the next begins, and that some of a plucked clog lodges further down.

**Nothing travels uphill.**
- Proved: every drain falls toward the river, time never runs backward, and a moving speck only sinks. Sticking doesn't lift a speck, and a pluck starts it from just where it lay.
- Only tested: turning a speck's height into a place on the canvas. A test also follows every speck through five plucks.

The page tests read back the ledger, a diary, the filters, the table and some pixels. They also try a canceled drag, a double click, a half-typed name, a phone's screen and random clicking. With no GPU, the whole city ran at about 48 frames a second in Stet's profiler, and at about half that while the camera glided or the city faded.

## The code

In site/src/, rules/ has the city and its specks, with no vars or views. Start with flow.stet. paint/ draws the two canvases, views/ has the markup, and the files beside them hold the page's state.

It uses Stet's look, icons, tabs, combobox, dialog, tooltips, shortcuts, data table, gestures and zoom buttons. It leaves three parts that might have fitted:
- `Zoomable` enlarges a finished picture, and the specks have to be drawn afresh at each zoom.
- `panes` would add a divider to a panel that's no better at another width, and that moves under the map on a phone.
- `toasts` go away, and the news of a pluck should stay while the next corner fills.

A diary is a list and not a data table, since it must never be sorted.
