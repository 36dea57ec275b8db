# Reviews

## 2027-01-08, after "Rake out one stripe" (54b7e59)

I found one bug, a small one. No speck was ever lost, counted twice, out of order or lifted.

**Tried,** on the built page in Chromium, with a mouse and keys and at phone sizes by touch:
- Raking the top stripe of all six opening clogs, and following each to its tag on the map, its clod and back. Raking a clog down to its only stripe. Dropping and plucking a find twice at one corner.
- Double clicks and double taps on stripes, where "Rake it out" comes up under the pointer. None raked, though two taps 450 ms apart do.
- About 7,000 random clicks and keys, with 31 rakes, 114 plucks and 36 drops. After each, the ledger, the list, the stripes, the shares and a picked stripe's tracing all added up.

In throwaway tests I also raked every pair of neighboring stripes at one instant, and raked and then plucked each clog. Six random visits of 120 steps tried the proved rules: each speck is in one place, layers are in order, none is lifted, and a rake frees just its stripe. I didn't try a visit of hours, or any other browser.

### Bug: a corner that looks clear refuses a find, for as long as you wait

Input, starting paused at the opening instant:
1. Pluck Fish Lane, and pause. Drop the die in Market Street.
2. Rake the top stripe of Carters' Lane.
3. Open Market Street, where nothing has stuck yet, and pluck it. Pause at once, and drop the die in Market Street again.
4. Hurry for a minute, to day 33. Pluck Goat Lane to get a find, and take the shell bangle.

Right answer: the map offers to drop it in the Great Drain. Nothing has ever stuck there, and README.md says "Drop what you found at any clear corner".

What it did: the Great Drain has no drop button, though it offered one in step 1. It isn't in the list of blockages and nothing shows there on the map, so there's nothing to pluck and no reason is given. The news in step 3 named it, as "Great Drain, nothing stuck yet", but 20 days later nothing had come.

### For the owner to decide

**Is it all right that stripes raked together lodge less than a third?** The ticket says that every third speck "is caked and lodges further down". README.md admits that a few seep through, and the loss can be larger than the figure that it gave. Starting paused, rake Fish Lane's oldest stripe 25 times, and wait 60 seconds. Ferry Street holds 2,335 of the 2,656 caked specks, with room to spare, so 12% were washed out. The 16th diary, of 192 specks, has 47 stuck and not 64. With a second between rakes the loss was about 1%, and with just two rakes at one instant it was at most 3%. The counts that the page shows are true.

Also seen, and only cosmetic: at 360 by 640, rake Granary Street's top stripe and pick it in its old diary. The map's left edge cuts Squirrel House's tag to "quirrel House".

## 2027-01-08, a second look at the same code (269df65)

I found two bugs that a visitor would notice, and a third that's harmless. The counts added up wherever I checked them.

**Tried,** where the review above didn't. On the built page in Chromium:
- Short and wide screens, turning a phone with a stripe picked, dark mode and forced colors.
- A visit of two hours of the city's time, to day 613, with a rake, a pluck and a drop every ten minutes. It gave no error, and memory stayed at about 200 MB or less.
- Raking by keyboard alone, and the keys while About is open or a house is being typed. Odd text in the house field, and in the address.
- Double clicks on the list where "Pluck it out" comes up under the pointer, and on the map's tags. None plucked.
- Sorting and scrolling "Who swept". Its 88 rows add up to the ledger.

In throwaway tests I raked each of the 166 opening stripes alone, and just a third of it lodged every time. I also freed clogs in different streets together, and ran the same visit with frames of different lengths. Phones were emulated, and I tried no other browser.

### Bug 1: on a large phone held sideways, no stripe can be read or raked

Input: open the page at 915 by 412 with touch, or turn it to that from 412 by 915. Tap Fish Lane in the list, and then tap a stripe on the map.

Right answer: the diary's stripes can be read, and the picked one offers "Rake it out". SPEC.md has clogs "that you can read layer by layer", and the ticket says that the button "works by keyboard and on a phone". At 896 by 414 it does.

What it did: the panel says "8,208 specks in 26 stripes", and then goes straight to the die and "Pluck it out". The list of stripes is under 2 pixels high, so neither they nor "Rake it out" can be seen, and the page doesn't scroll. The map is a strip of 59 pixels. It's much the same at 897 by 414, and at 932 by 430 the list has 20 pixels. At 915 by 340, which allows for a browser's bars, there's no map at all. Turning the phone upright brings it all back.

### Bug 2: two rakes in facing streets, and none of one stripe lodges

Input:
1. Let a minute of the city's time pass, so that Carters' Lane is full. Pluck Carters' Lane and Goat Lane.
2. Let another minute pass, and pause. Market Street and Well Street each hold 2,736.
3. Rake the top stripe of each, which is 48 specks in both. Let a minute pass, and read the two raked diaries.

Right answer: each has 16 stuck at the Great Drain, which is empty, and 32 washed out. The ticket says that every third speck "is caked and lodges further down". That's what happens if Market Street is raked alone, or if a moment passes between the rakes.

What it did: Well Street's diary has 16 stuck. Market Street's has "0 moving, 0 stuck, 48 washed out", and the Great Drain holds 16 and not 32. Three other pairs of stripes in those clods do the same in a test: the 10th and 13th from the bottom, the 14th and 18th, and the 19th and 24th, with Market Street's given first. This goes beyond the crowding that the first review asks about. README.md says that two like stripes don't travel side by side, and its worst figure is a quarter lost with 25 rakes. Here two rakes lose all of a stripe's caked specks.

### Bug 3, harmless: the two late clogs depend on the frame rate

Input, in a test: from the opening, do nothing but run 200 seconds of the city's time, once in frames of 16 ms and once in frames of 268 ms, which is Hurry at 15 frames a second.

Right answer: the same diaries, since README.md says that "a clog gets the same layers however the time is cut into frames".

What it did: Sparrow Lane has 26 stripes in one and 28 in the other. With frames of 999 ms, Dancers' Lane differs too.

### Also seen, and only cosmetic
- At 360 by 640 the page is 8 pixels wider than the screen, and with many clogs some of the map's tags cover others.
- With forced colors, the day bars, the stripes' bands and the materials' dots are blank.
- Typing Carters’ with a curly apostrophe, as some phones do, finds no house.
