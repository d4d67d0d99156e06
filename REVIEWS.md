# Reviews

## 2027-01-09, at 5f755cd

Two bugs, and two small ones. None loses saved work, and no proved rule failed. Places are (x, y) on the map of 960 by 660.

### What was tried

- **The built page in Chromium, on 120 generated worlds,** with leasts from 0 to 10 and up to 100 billion people. The targets and the "Lifted to" line matched a separate model. Counts and differences matched the drawn hexagons, and 410 trades by hand broke or joined no piece. Half of the worlds were reloaded, and came back on the same hexagons.
- **About 11,000 coolings outside the browser:** the sample, random worlds, scribbles, discs and rings, with 50 to 1,500 hexagons. None panicked or hung. The slowest took under 2 seconds in the page.
- **Saved work:** two tabs, a reload in the middle of an entry, Undo and Redo of dropped trades, replacing a world and getting it back, a double click on Remove, and files that were empty, cut short, out of range or opened twice.
- **Odd text:** markup, emoji and right-to-left marks in names, on the page and in the SVG, and numbers typed in an English, German, French and Arabic browser.

### Bugs

**1. A province that rings another's exclave can stay far above its target, and the sea doesn't cut through.**

- *Input:* Start a blank sea, with its total of 600. Name the province Empire, give it 1,000,000 people, and click once at (480, 330) with Width at 70. Add Moat with 10,000 people, and click the same spot with Width at 40. Pick Empire, and click it again with Width at 22. Go to Traded.
- *Right answer:* Moat has its 6 hexagons, and the map has 600. README.md says of land that parts two pieces of another province: "If its owner is left with too much, the sea cuts through to take it." There's open sea all round.
- *What it did:* Moat has 14 and shows +8, and the map has 608. With a total of 200 it has 9 for a target of 2. With discs of radius 150, 70 and 50, 1,000 people in Moat, a total of 1,500 and a least of 5, it has 45 for a target of 5. The difference is always shown.
- *How often:* 37 of 1,488 maps of nested discs left a province over its target, and 3 of 9,000 other maps. The worst was 87 hexagons for a province with no people.

**2. A click on the map, just after typing a new total, picks the wrong province.**

- *Input:* In the sample at Traded, with Look, pick Gull Isle. Type 700 in "Hexagons in all", and without pressing Enter click Saffron Coast at (775, 490).
- *Right answer:* The total is 700 and Saffron Coast is selected. It's under the pointer both before and after the change, and README.md says that an entry is saved when the map is pressed.
- *What it did:* It selected Crownhold, in the middle of the map, so that's the province that the next entry or trade goes to. A click on Barleyvale at (385, 305) selects nothing new.

**3. Small: a height such as 25,000 is refused, for a reason that isn't true.**

- *Input:* In an English browser, enter 25,000 or 1,500 as "Harvest per person".
- *Right answer:* It's taken, as 1,000,000 is in that field and 1,500 is in "Hexagons in all". Or else the page says that the comma is the trouble.
- *What it did:* It said "Enter a number from 0 to a billion.", which that is.

**4. Small: a province with no name sorts out of order.**

- *Input:* In the sample, add a province, and click the table's "Province" heading, once and then again.
- *Right answer:* "Province 12", as the table calls it, is between Port Lantern and Reedmere.
- *What it did:* It's last, in both directions.

### For the owner to decide

- **A browser that's killed loses recent work,** as README.md warns. After ten edits in about 25 seconds and a kill, the page came back with just the first two, and said nothing.
- **A province can be left short,** as README.md warns. Doodle 478 of cooling.tests leaves one with 2 of its 4. One of the generated maps left a lifted province with 1 hexagon at a least of 2, so the least is a target and not a promise.
- **A total that's too small for the least lowers the least.** The sample with 50 and 10 uses 4, and says so. README.md asks you to confirm that. At 1400 by 900, those extra lines also cut off the summary's line on who is off target, until it's scrolled.
- **A trade that's clicked just after typing a population or a total is dropped at once,** if the entry changes the board. The page says so, and Undo brings the trade back, but takes the entry away.
- **A file's trades that the rules refuse are passed over without a word.** An edited file with one good trade and two bad ones offers "Take back 3 trades".
