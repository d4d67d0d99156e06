# The Map Cracks Into Hexagons

Paint provinces on a map, and give each a population. The map glows, swells and cracks into equal hexagons, and the provinces trade them until each has land in proportion to its people. A second figure, such as harvest per person, raises the hexagons into columns, and a slider melts it all back to what you painted.

    stet run --watch    # serves it at http://127.0.0.1:8080
    stet test           # the page's tests need Chromium
    stet prove

It's written in Stet, whose pages are experimental. It has only been tried in Chromium.

## Using it

- **Paint.** Pick a province in the table or add one, and use Brush, Fill or Sea. A world has up to 24 provinces, and from 50 to 1,500 hexagons. "Least per province", from 0 to 10, is the smallest target that a painted province gets.
- **Cool.** Press "Cool the map", or drag the slider either way through its five stages. Drag the raised map to turn it.
- **Trade.** Once the provinces have finished, choose Trade, and click a hexagon to hand it to the selected province. A trade that's refused says why.
- **Keep it.** The world is saved in the browser. The last 100 changes can be undone, until the page is reloaded or another tab changes the world. The World menu starts a blank or random world, saves a file, and downloads the hexagons as SVG. It asks before replacing a world that has changes which may be in no file.

From the keyboard, Tab to the map. The arrows move a cursor, and go further with Shift. Space or Enter uses the tool there, or puts the brush down and lifts it. Escape drops a stroke.

## The rules

1. Every hexagon has one owner.
2. Each piece of a province that stays is one patch of hexagons, and two pieces of one province never touch. No trade, whether the provinces', yours or a file's, breaks a piece, wipes one out or joins two.
3. The targets add up to the chosen total. They're in proportion to people, but for those that are lifted to the least, and a province with more people never gets a smaller target than another painted one. The dues of a province's pieces add up to its target.
4. A province that's above or below its target shows the exact difference, in the table and on the map.
5. A change to the painting, the people, the total or the least either keeps all your own trades, on the very same board, or drops them all and tells you.
6. Once the map has cracked, every province's name stands on its first piece or points to it.
7. A world in which no province is lifted has the same targets, and cools to the same hexagons, as it did before there was a least. If none keeps several pieces either, those are the hexagons that it had before pieces were kept. The one exception is a world that used to end with a ring over its target, as below.
8. A click or a tap acts on what was under it when it was pressed, even during an entry, and on nothing that appears there afterward.

### The least per province

- **If the total is too small for it,** rule 3 comes first. The least that's used is then the most that every painted province can have, which is the total over their number, rounded down. The summary says so. The field keeps what you entered, which applies again once there's room.
- **A painted province is lifted** if its exact share is below the least, even if it has no people. Its target is just the least. The others share what's left, by people, and any whose exact share is then below the least is lifted too, and so on.
- **A lifted province trades like any other,** and its target decides which of its pieces stay and what they're due. The glow and the swell still go by people.
- **The summary names those that are lifted,** in order of id, at every stage. What a hexagon stands for, there and in the key, is then the other provinces' people over their targets. The summary says that it's about those alone, and the key adds "fewer in the smallest provinces".
- **It's 0** in a new world, in the sample and in a world that was saved without one.

### Islands and exclaves

- **A piece** is a connected patch of one province's paint. Pieces rank by painted area, largest first, and a tie goes to the one whose paint comes first, in rows from the top left.
- **A piece stays** if its exact share of its province's target, by area, is at least one hexagon, and it ranks in the first eight. If fewer than two qualify, the province gathers on its roomiest piece. The others go to whoever is beside them, or sink, and the summary lists them at every stage.
- **The whole target is shared** among the pieces that stay, by area. The largest remainders are rounded up, and a tie goes to the higher rank.
- **Each piece trades toward its due,** and tries to keep its own neighbors. If one is walled in, the others make up what they can, in proportion to their sizes. The table, the differences and the list of borders go by province.
- **Land that parts two pieces of another province** can't be given to either. If its owner is left with too much, the sea cuts through to take it.
- **A ring round another's exclave** may grow again, as hexagons are passed through it. If its province ends over its target, the sea cuts through once more, and those that it cuts take back from the sea what they lost. It's a ring if it goes all the way round, in the paint or in the hexagons, and the other province has a piece outside it too. Trades that were saved on such a world's old hexagons are taken as a file's are.
- **The cut is a search, and has limits.** It can't cross a piece that it would break in two, it gives up after sinking as many hexagons as the map is wide, and it's only kept if it brings the provinces nearer their targets in all. There's no second cut for a province that's only part of a ring, as half a moat is. So a province may still end well over its target, and shows its difference. The exclave may stay below its due, and its province's other pieces make that up.
- **A hexagon that you hand over** joins the taker's piece that it touches, and is refused if it touches two.
- **Each piece that stays, after the first,** shows the name in smaller letters at every stage, if that fits with its middle on the piece, inside the map and clear of the other labels. It's tried at the piece's heart, and then at spots all over it. While the map is cracking, it glides from the paint to the hexagons.
- **A key** says what a hexagon stands for, once the cracking begins, and what the tallest column does, once they begin to rise. It's in the map's top left corner, where labels make way for it, and in the downloaded SVG too. In a phone's narrow window it's just below the map. It shows at most 32 letters of the figure's name, and 24 of the figure.
- **Trades that were saved before pieces were kept** are all dropped if some province now keeps several, and the page says so once, when it's in view. Undo doesn't bring them back.

### Other cases

The brief leaves some cases open, and they're settled like this.

- **No province vanishes.** One that's due no hexagons keeps one, and shows +1. The map then has one more than the total for each of those, and says so.
- **A province can be left short** if it's walled in, and each hexagon of the wall is the last of a neighbor's piece, holds one together, or would join two of its own. It shows its difference, and the map may then have fewer hexagons than the total.
- **A tie for a spare hexagon** goes to the province with the lower id. That's the one that was added first, unless an id has been used again.
- **The sea trades too,** which is how an island grows or shrinks.
- **A fill stops at the map's edge,** so a line from edge to edge divides the sea.
- **An unpainted province** has no target, and its people aren't counted. A map that nobody lives on doesn't cool.
- **Size comes before neighbors.** A border is given up if the provinces find no other way to their targets. The page lists each pair that was parted, or that newly met.
- **Your own trades stay** through a change to the painting, the people, the total or the least, if the provinces' own trading ends on the very same board, which goes by who owns each hexagon. Otherwise they're all dropped, the page says so, and one Undo brings back the world and the trades. A map that can't cool counts as changed.
- **If you leave as they're dropped,** or within two seconds, you're told when you come back, and Undo still brings them back. That lasts through a reload or a close, until the world's next change.
- **Differences come before names.** A label moves in from the map's edge, or up or down out of a crowd, and shows at most 24 letters of a name. The table cuts short a long name or figure, and on a phone a very long population. Its rows may scroll up and down, but not sideways in a window that's 320 or more wide.
- **A label gets a thin line** if its middle isn't on its province's first piece, from the moment that the cracking is complete, and in the downloaded SVG too. On the raised map that goes by what's seen there, so its own wall counts, and a top that's behind another's column doesn't. The line ends on a near top, in view and clear of the labels and the key if it can. If taller columns hide the whole piece, it ends where the nearest top would be.
- **When a province is added or selected,** the table's rows scroll just enough to show its row, and nothing else scrolls. If the map is cooling or melting then, and that changes the row's place in the order, they follow it until the map stops.
- **An entry that's out of range, empty or no number** changes nothing. It stays in its field, above a sentence that gives the range, until it's corrected or another province or world takes its place.
- **A height may have commas** between groups of three digits, in an English browser. One that could only be a decimal point, as in 1,5 or 0,125, is refused. Where English has a decimal comma, as in South Africa, that's what it is.
- **A valid entry is saved** when its field is left, when the map is pressed, and when the page is hidden or closed.
- **A click during an entry** saves it, and then acts on the control or the province that was pressed. A button that was disabled then does nothing. A trade is made on the board that was showing, so it's dropped like any other if the entry changes that.
- **The map stays where it is** when a trade is made or taken back. The raised map only draws back if a traded column would otherwise be out of the picture. A double click makes one trade, even if that uncovers another column.
- **If the browser can't keep the world,** the page says so. A saved world that can't be read is offered as a file, and the browser asks before closing one that couldn't be saved.

## What's proved

These hold for every input, whenever the code returns. They're about the rules' own answers. That the page gives the rules the right world, and draws what they answer, is only tested. The files are in site/src/rules, but for the last three, which are in site/src/drawing.

- **Who is lifted** (lifting.stet). The least that's used is yours if the total has room for every painted province to have it, and otherwise the most that fits. A painted province is lifted just when its people would earn less than that, at the people per hexagon of those that aren't lifted. If every painted province's exact share of the whole total reaches the least, nobody is lifted.
- **Targets** (apportion.stet, world.stet, ledger.stet). Working out a world's targets always ends, and never panics. If anyone lives on the map, the targets in the table's rows add up to the total, and no painted province's is below the least that's used. A lifted province's is just that least. The other painted provinces share what's left by people: each gets its exact share, rounded up or down, with the largest remainders rounded up and a tie going to the lower id. Of two painted provinces, the one with more people never gets the smaller target. An unpainted province has no target, and its people aren't counted.
- **Pieces and their dues** (division.stet). Every painted province keeps a piece, and the dues of its pieces add up to its target. A piece qualifies if its exact share is at least one hexagon and it ranks in the first eight. If two or more qualify, just those stay, and they share the target by area, with at least one each. Otherwise one piece stays. Finding, measuring and ranking the pieces, and counting those left out, are only tested.
- **One owner, and whole pieces** (board.stet, pieces.stet). Every hexagon has one owner, every piece is one patch, and no two pieces of a province touch. A trade checks the last two on every call, and those checks are proved to be exact.
- **Trades** (board.stet). A trade is refused just when the cell is on the map's rim, is the taker's already, doesn't touch the taker, is the last of the giver or of its piece, holds that piece together, or touches two of the taker's pieces. The first of those that applies is the reason given. A refusal changes nothing, and a trade changes only that cell, which joins the taker's piece that it touches.
- **The cooling** (cooling.stet). Every piece that stays is on the map from the cracking to the end of the trading, and no other is. So no painted province vanishes. Every trade that's played back is one that the rules allow. When the trading ends, no single allowed trade would help. One helps if the giver is over its target and the taker is under, where the sea can be either, and a target of 0 counts as 1. **It isn't proved that a province reaches its target or the least,** that a piece gets its due or stays near its paint, or that any neighbor is kept.
- **The second cut** (canals.stet). It's made of trades like any others, so all that's said of the cooling covers it. If no province is over its target, it changes nothing. That it leaves alone a world in which one that's no ring is over is only tested.
- **Your own trades, or a file's** (board.stet, replay.stet). They're taken in order. Each is made if the rules allow it then, and is passed over if not. They can't break a piece, wipe one out, bring in another or join two.
- **Keeping your trades** (keeping.stet). When a changed world is compared with the board that they were made on, they all stay if it settles on that very board, and otherwise all go. Making that comparison at each change, telling you, and Undo are only tested.
- **An old world's trades** (keeping.stet). If they were saved before pieces were kept, they all go if some province now keeps several, and otherwise all stay. Here and above, dropping trades doesn't change the painting, the provinces, the total, the least or the figure's name.
- **Editing a province** (world.stet). Changing one leaves the painting, and what you entered for the others, as they were. Removing one sinks its own land, and leaves the others' land and entries. Either may still change the targets, and drop your trades.
- **Differences** (ledger.stet). Each province's count is the number of hexagons that it owns, and its difference is that count less its target.
- **Labels** (labels.stet). Placing the labels drops none, and changes no name or difference. They all end up inside the map, clear of each other and of the key, and if they all fit where they are, they stay there. That goes by the room that each is given. That its letters fit that room is only tested.
- **Smaller names** (small_labels.stet). Each that's shown is inside the map, and clear of the key and of every other label. One is only left out if none of the spots that were tried would do. That it has the right name and is on its piece, and which spots are tried, are only tested.
- **A label's line** (leaders.stet). Once the map has cracked, a label has a line just when its own piece isn't found under its middle. The line runs from there to a spot that's worked out from one of that piece's hexagons. Finding what's under a label, and that the spot is on the hexagon's top, are only tested.

## What's checked as it runs

- A world that's read from a file or from the browser's storage is refused if a number is out of range, an id is used twice, or some land has no province or is on the rim. A file is also refused if it has no painting.
- An entry in a number's field is refused unless it's a number in range.

## What's only tested

- That a cooling ends, and doesn't panic.
- That the provinces reach their targets and keep their neighbors. This is a search, which isn't promised to succeed. On the tests' stripes, rings, specks and a city that's walled into a corner, it meets every target but those of zero, with a least of 0 or 10. Of 16,000 random doodles with 50 to 150 hexagons, 4 left a province walled in and short, and 1 left one over. It often loses a few borders when hexagons are few.
- That the sea cuts through to take what a province can't give away. Of 10,000 random maps with one moat round an exclave, none left it over its target. Of 6,000 with up to three nests of up to five discs, 8 left a province over, by up to 20 hexagons.
- That pieces reach their dues near where the swell carried them, that the others make up for one that's walled in, and that islands stay islands. On random maps of scattered discs, about 1 island in 150 ended up touching other land, and many do if close specks have to grow a great deal. On a very crowded map, a piece that hexagons are passed through can move several hexagons from its place.
- That a world in which nobody is lifted cools to the hexagons that it used to. Tests pin the boards that the old code gave for 35 worlds before there was a least, for 39 before pieces were kept, and for 4 with moats before the second cut.
- That the least is saved, that an older world opens with 0, and what the summary says of those that are lifted.
- That the page tells you once of an old world's dropped trades, and what the key says.
- That cells which the proofs call neighbors are the ones that are drawn side by side, and that those which they call the rim are at the map's edge.
- That the page gives the proved rules the right world, board and trades, at each kind of change. That it tells you of dropped trades, even if you leave just then, and that Undo brings them back.
- That labels' lines agree with what's drawn. They're compared with a slow model that paints each path, and with what Chromium finds under each label and each line's end.
- That a click or a tap acts on what was pressed. Page tests press buttons, fields and the map during an entry, and hold a press while the map cools.
- That one tap makes one trade, and that no trade moves the map, in windows from 320 to 1,400 wide.
- That the selected row comes into sight, and that nothing else scrolls.
- That differences can be seen. Page tests measure the labels and the table in Chromium, with the longest names and numbers. The table is tried in windows from 320 to 1,400 wide. They also check that a name takes the room that its label was given. How near its province a moved label stays is only tested on small examples.
- That work isn't lost: what's being typed, a stroke that another pointer interrupts, another tab's changes, and a world that's replaced, unreadable or unsaved. A browser that's killed can still lose its last minute of saves.
- That painting, filling and the keyboard's cursor reach the right cells, and that the raised columns are all in the picture.
- The words of each refusal, and of each message about a bad entry. That a number with commas is read rightly.
- The swell, the outlines, the columns' heights, the list of borders, and all else that the page shows and saves. Page tests read the table and the labels back, and compare them with the hexagons that are drawn.

## The code

| In site/src | |
|-|-|
| rules/ | The world, and how it cools: lifting.stet and ledger.stet for the targets, division.stet and swell.stet, then crack.stet, trading.stet, mending.stet, canals.stet and making_up.stet. cooling.stet puts them together |
| drawing/ | Plain functions from a cooling and a point on the timeline to shapes and colors |
| state/ | The saved world, the timeline's position, the pointer and the keyboard's cursor. presses.stet keeps each click on the control that was pressed |
| views/ | The markup, and its styles |

The page uses Stet's look, data table, undo, menus, dialog, toasts, tooltips, shortcuts, icons and file button. It leaves out extra/zoomable, whose drag pans a picture, since a drag here paints or turns the map. It leaves out widgets/tabs too, since the stages are marks on one slider and have no panels.
