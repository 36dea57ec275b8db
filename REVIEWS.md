# Reviews

## 2027-01-08, after "Rake out one stripe" (54b7e59)

I found one bug, a small one. No speck was ever lost, counted twice, out of order or lifted.

**Tried,** on the built page in Chromium, with a mouse and keys and at phone sizes by touch:
- Raking the top stripe of all six opening clogs, and following each to its tag on the map, its clod and back. Raking a clog down to its only stripe. Dropping and plucking a find twice at one corner.
- Double clicks and double taps on stripes, where "Rake it out" comes up under the pointer. None raked, though two taps 450 ms apart do.
- About 7,000 random clicks and keys, with 31 rakes, 114 plucks and 36 drops. After each, the ledger, the list, the stripes, the shares and a picked stripe's tracing all added up.

In throwaway tests I also raked every pair of neighboring stripes at one instant, and raked and then plucked each clog. Six random visits of 120 steps tried the proved rules: each speck is in one place, layers are in order, none is lifted, and a rake frees just its stripe. I didn't try a visit of hours, or any other browser.

### Bug: a corner that looks clear refuses a find, for as long as you wait

Input, starting paused at the opening instant:
1. Pluck Fish Lane, and pause. Drop the die in Market Street.
2. Rake the top stripe of Carters' Lane.
3. Open Market Street, where nothing has stuck yet, and pluck it. Pause at once, and drop the die in Market Street again.
4. Hurry for a minute, to day 33. Pluck Goat Lane to get a find, and take the shell bangle.

Right answer: the map offers to drop it in the Great Drain. Nothing has ever stuck there, and README.md says "Drop what you found at any clear corner".

What it did: the Great Drain has no drop button, though it offered one in step 1. It isn't in the list of blockages and nothing shows there on the map, so there's nothing to pluck and no reason is given. The news in step 3 named it, as "Great Drain, nothing stuck yet", but 20 days later nothing had come.

### For the owner to decide

**Is it all right that stripes raked together lodge less than a third?** The ticket says that every third speck "is caked and lodges further down". README.md admits that a few seep through, and the loss can be larger than the figure that it gave. Starting paused, rake Fish Lane's oldest stripe 25 times, and wait 60 seconds. Ferry Street holds 2,335 of the 2,656 caked specks, with room to spare, so 12% were washed out. The 16th diary, of 192 specks, has 47 stuck and not 64. With a second between rakes the loss was about 1%, and with just two rakes at one instant it was at most 3%. The counts that the page shows are true.

Also seen, and only cosmetic: at 360 by 640, rake Granary Street's top stripe and pick it in its old diary. The map's left edge cuts Squirrel House's tag to "quirrel House".
