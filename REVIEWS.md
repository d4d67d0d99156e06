# Reviews

## 2027-01-09, at 5f755cd

Two bugs, and two small ones. None loses saved work, and no proved rule failed. Places are (x, y) on the map of 960 by 660.

### What was tried

- **The built page in Chromium, on 120 generated worlds,** with leasts from 0 to 10 and up to 100 billion people. The targets and the "Lifted to" line matched a separate model. Counts and differences matched the drawn hexagons, and 410 trades by hand broke or joined no piece. Half of the worlds were reloaded, and came back on the same hexagons.
- **About 11,000 coolings outside the browser:** the sample, random worlds, scribbles, discs and rings, with 50 to 1,500 hexagons. None panicked or hung. The slowest took under 2 seconds in the page.
- **Saved work:** two tabs, a reload in the middle of an entry, Undo and Redo of dropped trades, replacing a world and getting it back, a double click on Remove, and files that were empty, cut short, out of range or opened twice.
- **Odd text:** markup, emoji and right-to-left marks in names, on the page and in the SVG, and numbers typed in an English, German, French and Arabic browser.

### Bugs

**1. A province that rings another's exclave can stay far above its target, and the sea doesn't cut through.**

- *Input:* Start a blank sea, with its total of 600. Name the province Empire, give it 1,000,000 people, and click once at (480, 330) with Width at 70. Add Moat with 10,000 people, and click the same spot with Width at 40. Pick Empire, and click it again with Width at 22. Go to Traded.
- *Right answer:* Moat has its 6 hexagons, and the map has 600. README.md says of land that parts two pieces of another province: "If its owner is left with too much, the sea cuts through to take it." There's open sea all round.
- *What it did:* Moat has 14 and shows +8, and the map has 608. With a total of 200 it has 9 for a target of 2. With discs of radius 150, 70 and 50, 1,000 people in Moat, a total of 1,500 and a least of 5, it has 45 for a target of 5. The difference is always shown.
- *How often:* 37 of 1,488 maps of nested discs left a province over its target, and 3 of 9,000 other maps. The worst was 87 hexagons for a province with no people.

**2. A click on the map, just after typing a new total, picks the wrong province.**

- *Input:* In the sample at Traded, with Look, pick Gull Isle. Type 700 in "Hexagons in all", and without pressing Enter click Saffron Coast at (775, 490).
- *Right answer:* The total is 700 and Saffron Coast is selected. It's under the pointer both before and after the change, and README.md says that an entry is saved when the map is pressed.
- *What it did:* It selected Crownhold, in the middle of the map, so that's the province that the next entry or trade goes to. A click on Barleyvale at (385, 305) selects nothing new.

**3. Small: a height such as 25,000 is refused, for a reason that isn't true.**

- *Input:* In an English browser, enter 25,000 or 1,500 as "Harvest per person".
- *Right answer:* It's taken, as 1,000,000 is in that field and 1,500 is in "Hexagons in all". Or else the page says that the comma is the trouble.
- *What it did:* It said "Enter a number from 0 to a billion.", which that is.

**4. Small: a province with no name sorts out of order.**

- *Input:* In the sample, add a province, and click the table's "Province" heading, once and then again.
- *Right answer:* "Province 12", as the table calls it, is between Port Lantern and Reedmere.
- *What it did:* It's last, in both directions.

### For the owner to decide

- **A browser that's killed loses recent work,** as README.md warns. After ten edits in about 25 seconds and a kill, the page came back with just the first two, and said nothing.
- **A province can be left short,** as README.md warns. Doodle 478 of cooling.tests leaves one with 2 of its 4. One of the generated maps left a lifted province with 1 hexagon at a least of 2, so the least is a target and not a promise.
- **A total that's too small for the least lowers the least.** The sample with 50 and 10 uses 4, and says so. README.md asks you to confirm that. At 1400 by 900, those extra lines also cut off the summary's line on who is off target, until it's scrolled.
- **A trade that's clicked just after typing a population or a total is dropped at once,** if the entry changes the board. The page says so, and Undo brings the trade back, but takes the entry away.
- **A file's trades that the rules refuse are passed over without a word.** An edited file with one good trade and two bad ones offers "Take back 3 trades".

## 2027-01-09, a second look, at e2ecda4

The code is the same as above, so those bugs are still open, and they aren't repeated here. Two more bugs, and two small ones, all in the handling of a click or a tap. There was no panic or hang.

### What was tried

All of it was on the built page in Chromium. Phones and touch were emulated.

- **Controls that meet:** an unfinished entry followed by a sorted table or the total's slider, double clicks and taps on the raised map and on phones, Undo and Redo by their keys and inside dialogs, and windows from 320 by 568 to 1,400 by 900.
- **About 330 coolings of other kinds of map:** no sea at all, patchworks of up to 800 patches, hatching, 24 rings, cities in deserts, a world in one corner, and archipelagos. The 208 of them that were timed each took under 2 seconds, and met every target but those of zero.
- **Saved work:** leaving and coming Back, storage that's blocked or full, and files with a byte order mark, CRLF, an unknown field or half of a surrogate pair. Tabbing through the number fields changed nothing, in seven locales. None of these lost anything without a word.

### Bugs

**1. In a sorted table, a click on a province just after an entry is lost, so the next entry overwrites the wrong province.**

- *Input:* In the sample, click the table's "People" heading. Type 1000 as Crownhold's population, and without pressing Enter click Reedmere in the table. Enter 500000 as the population.
- *Right answer:* Crownhold has 1,000 people and Reedmere 500,000. Reedmere was under the pointer when it was pressed, and the click selects it if the table isn't sorted, or if Enter is pressed first.
- *What it did:* The rows moved and Crownhold stayed selected, so it got the 500,000, and Reedmere kept its 423,000. Nothing was said. A tap is lost too, and so is a click after typing "Zed" as the name in a table that's sorted by name.

**2. On a phone, a first trade near the top of the map takes itself back.**

- *Input:* Use a touch screen of 390 by 800. West fills the box from (160, 20) to (480, 600), and East the box from (480, 20) to (800, 600). Each has 100,000 people, and the total is 200. At Traded, with Trade and West, tap East's hexagon at (503, 79).
- *Right answer:* West has 101 and shows +1, as it does after a mouse's click there, or a tap at (503, 158).
- *What it did:* Both still had 100, and nothing was said, however often it was tapped. "Take back 1 trade" appears under the finger, and the same tap presses it. A first trade anywhere else works, but moves the whole map down by 51 pixels, which is several hexagons.

**3. Small: a double click on the raised map can trade two hexagons.**

- *Input:* In the sample at Raised, with Trade and Crownhold, double-click The Horns at (490, 191).
- *Right answer:* One hexagon changes hands. toolbar.tests has "a hexagon that's clicked twice is traded once".
- *What it did:* It also traded the column behind, so Crownhold shows +2 and The Horns −2. Double clicks at the tops of the 51 hexagons round Crownhold made two trades 16 times.

**4. Small: a click on the total's slider is lost just after a total has been typed.**

- *Input:* In the sample, type 100 in "Hexagons in all", and without pressing Enter click the middle of the slider beside it.
- *Right answer:* The total is 770, as it is after the same click with nothing typed.
- *What it did:* The total was 100. Dragging the slider works.

### For the owner to decide

- **A province can lose its mainland and move to an islet.** In the sample, add a province with 60,000 people. Drag from (100, 40) to (860, 40) with Width at 22, and click (880, 600) with Width at 28. All 6 of its hexagons are on the islet, in the far corner. The strip, which has over nine tenths of its land and its only border, is the piece that's left out. That follows the rule that it "gathers on its roomiest piece", and the summary says "Left out: 1 piece", but not which. Should the one piece that qualifies stay instead?
- **Close islands often merge,** as README.md warns. Of 60 maps with up to 20 islets, at least 12 apart, in a box of 300 by 200, 48 had provinces that newly met, though there was open sea all round the group. Of 60 maps with 14 larger islands spread over the whole map, none did. The summary lists the pairs.
- **A fine mosaic is slow.** With 24 provinces in squares of 20 over the whole map, and 1,500 hexagons, the page froze for 15 seconds on the way to Traded. With squares of 14, "Cool the map" took 40 seconds to play, where the sample takes 8. Nobody is likely to paint those by hand.
