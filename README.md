# The Map Cracks Into Hexagons

This page shows a worldbuilder their map by its people. You paint provinces and give each a population. The map swells and cracks into equal hexagons, and the provinces trade those until each has land in proportion to its people. A second figure, such as harvest per person, raises the hexagons into columns, and a slider melts it all back to what you painted.

## Start it

    stet run --watch    # serves the page at http://127.0.0.1:8080
    stet test           # the page's tests need Chromium
    stet prove

A first visit shows a sample world cooling. The page is written in Stet, whose pages are experimental, and it has only been tried in Chromium.

## Make a map

1. Open the World menu, and choose "Blank sea". It has one province, which isn't painted yet.
2. In the fields above the table, enter City as its name and 300000 as its population. Drag a short stroke across the middle of the map.
3. Press "Add a province", and name it Farms. Leave its population at 100000, and enter 4 as its "Harvest per person". Drag a long stroke to the right, starting where City ends.
4. Enter 200 as "Hexagons in all". The table gives City a target of 150 and Farms a target of 50, and the summary says that a hexagon stands for about 2,000 of the 400,000 people.
5. Press "Cool the map", and wait until it stops at Raised. The summary says "The map has 200 hexagons, and every province is on target." The columns of Farms are four times as tall as those of City.
6. Open the World menu, and choose "Download the hexagons as SVG". You get hexagons.svg, which has the 200 columns, both names and the key.

You can drag the slider either way through its five stages, and drag the raised map to turn it. From Traded on, you can choose Trade and click a hexagon to hand it to the selected province. The browser saves your world as you work, and the World menu can save it to a file.

To use the keyboard, Tab to the map. The arrows move a cursor, and go further with Shift. Space or Enter uses the tool there, or puts the brush down and picks it up. Escape drops a stroke.

## What is proved

A *piece* is a connected patch of one province's paint, such as an island. A province's *target* is the number of hexagons that it should have, and a piece's *due* is its part of that. The *least* is the smallest target that a painted province gets, and a province that's raised to it is *lifted*.

These hold for the rules' own answers, for every input, whenever the code returns. The claims are in the files that are named, in site/src/rules and site/src/drawing.

- **The targets are right** (lifting.stet, apportion.stet, ledger.stet, world.stet). If anyone lives on the map, the table's targets add up to the total. The least that's used is yours, or else the most that fits, and no painted province is below it. A province is lifted just when its people would earn less than that at the others' rate. The others get their exact shares, rounded as "Targets" says below. More people never means a smaller target among the painted provinces, and an unpainted one has none. Working all this out always ends, without a panic.
- **The dues add up** (division.stet). Every painted province keeps a piece, and its pieces' dues add up to its target. Given the pieces' areas in order of rank, the right number stay, and they share the target by area.
- **The board is always whole** (board.stet, pieces.stet). Every hexagon has one owner, every piece is one patch, and no two pieces of a province touch. A trade checks the last two on every call, and those checks are proved to be exact.
- **A trade is refused for just the reasons under "Trades"** (board.stet, replay.stet). A refusal changes nothing, and a trade changes only its own hexagon. A list of trades, even from a file, is taken in order, and can't break a piece, wipe one out, bring in another or join two.
- **No province vanishes as the map cools** (cooling.stet, canals.stet). Just the pieces that stay are on the map, from the cracking to the end of the trading, and the rules allow every trade that's played back. When the trading ends, no allowed trade would move a hexagon from the sea or a province that has too many, to the sea or a province that has too few. A target of 0 counts as 1 there. The sea's last cut changes nothing if no province has too many.
- **Your trades all stay or all go** (keeping.stet). When a changed world is compared with the board that they were made on, they stay just if it cools to that very board. An old world's go just if some province now keeps several pieces. Dropping them loses nothing else.
- **Editing a province leaves the others' land and entries alone** (world.stet). Changing one leaves the painting as it was, and removing one sinks only its own land. Either may still change the targets, and drop your trades.
- **The differences are exact** (ledger.stet). A province's count is the number of hexagons that it owns, and its difference is that count less its target.
- **Labels don't collide** (labels.stet, small_labels.stet). Each label's room is inside the map, and clear of the key and the other labels. Placing the provinces' labels drops none, changes no words, and moves none if they all fit. A smaller name is only left out if none of the spots that were tried would do.
- **A label has a line just when its piece isn't found under it** (leaders.stet). The line leads to a spot that's worked out from one of that piece's hexagons.

## What is only tested

- **It isn't proved that a province reaches its target or the least,** that a piece gets its due or stays near its paint, or that any neighbor is kept. The trading is a search, and "Known limits" says where it falls short. That it ends without a panic is only tested too.
- **That a saved world keeps its hexagons is tested** on dozens of worlds, whose boards are pinned in rules/pinned_boards.tests. Those include a world that's over target without a ring, which the last cut must leave alone.
- **What feeds the proved rules is tested.** That covers painting and filling, finding, measuring and ranking the pieces, and counting those left out. It also covers that the proofs' neighbors are drawn side by side, and that their rim is the map's edge.
- **That the page uses the rules rightly is tested.** Page tests make each kind of change, and check that it keeps your trades or tells you, and that Undo brings them back.
- **All that's drawn and written is tested.** Page tests compare the table and the labels with the hexagons that are drawn, in windows from 320 to 1,400 wide. They check that letters fit their label's room, and that a smaller name is right and on its piece. What's under a label or a line's end is compared with a slow model and with Chromium. How near its province a moved label stays is only tried on small examples.
- **Clicks, taps, keys, entries and saving are tested.** That includes a press during an entry, two tabs, old worlds, and a world that's replaced, unreadable or unsaved. Entries and files are checked as they're read.

The example above is a test too, in site/src/readme.tests.

## The rules

### Targets

- A world has up to 24 provinces, a total of 50 to 1,500 hexagons, and a least of 0 to 10. The least is 0 in a new world, in the sample and in a world that was saved without one.
- The targets add up to the total, and a painted province never gets a smaller target than one that has fewer people. An unpainted province has no target, and its people aren't counted. A map that nobody lives on doesn't cool.
- If the total has no room for every painted province to have the least, the least that's used is the total over their number, rounded down. The summary says so, and the field keeps your number, which applies again once there's room.
- A painted province whose exact share is below the least is lifted to just the least, even if it has no people. The others share what's left, and any whose share is then below the least is lifted too, and so on.
- The provinces that aren't lifted share by people. The largest remainders are rounded up, and a tie goes to the lower id. That's the province that was added first, unless an id has been used again.

### Pieces

- Pieces rank by painted area, largest first. A tie goes to the one whose paint comes first, in rows from the top left.
- A piece stays if it ranks in the first eight, and its exact share of the target, by area, is at least one hexagon. If fewer than two qualify, the province gathers on its roomiest piece. The others go to whoever is beside them, or sink.
- The pieces that stay share the whole target by area. The largest remainders are rounded up, and a tie goes to the higher rank.

### Trades

- Every hexagon has one owner. Each piece that stays is one patch of hexagons, and two pieces of one province never touch. So no province vanishes: one whose target is 0 keeps a hexagon, and the map has one more than the total for it.
- A trade is refused if the hexagon is on the map's rim, is the taker's already, doesn't touch the taker, is the last of the giver or of its piece, holds that piece together, or touches two of the taker's pieces. The first reason that applies is given. Otherwise the hexagon joins the taker's piece that it touches. This goes for the provinces' trades, yours and a file's, and a file's that are refused are passed over.
- Each piece trades toward its due, with its neighbors and with the sea, which is how an island grows or shrinks. If one is walled in, its province's other pieces make up what they can, in proportion to their sizes. A lifted province trades like any other, though the glow and the swell go by people.
- A piece tries to keep its neighbors, but gives up a border if there's no other way to the targets.
- Land that parts two pieces of another province can't be given to either. If its owner is left with too much, the sea cuts through to take it.
- A *ring* goes all the way round one piece of a province that has another outside it, in the paint or in the hexagons. It may grow again as hexagons are passed through it. If its province ends over its target, the sea makes a last cut, and those that it cuts take back from the sea what they lost.

### Saved worlds

- **A saved world must always cool to the same hexagons.** Its trades are saved and its hexagons aren't, so the trades would mean something else on another board. No change to the code may move them, and a least that lifts nobody changes neither the targets nor the hexagons.
- Two kinds of world had other hexagons in early versions of the page. One was saved when every province gathered on one piece, and has a province that now keeps several. Its trades are all dropped, the page says so once when it's in view, and Undo doesn't bring them back. The other now gets the last cut, and its trades are taken as a file's are.
- A change to the painting, the people, the total or the least keeps your trades if the provinces' own trading leaves every hexagon with the same owner. Otherwise, or if the map can't cool, it drops them all and tells you, and one Undo brings back the world and the trades. If you leave within two seconds, you're told when you come back, and Undo still works. That lasts through a reload or a close, until the world's next change.
- The last 100 changes can be undone, until the page is reloaded or another tab changes the world. The page asks before replacing a world whose changes may be in no file.
- A saved world is refused if a number is out of range, an id is used twice, or some land has no province or is on the rim. A file is also refused if it has no painting, or is over 2,000,000 bytes.
- If the browser's own world can't be read, it's offered as a file. If a world can't be saved, the page says so, and the browser asks before closing it.

### What the page shows

- A province that's off its target shows the exact difference, in the table and on the map. The table, the differences and the borders go by province, and not by piece.
- The summary says how many hexagons the map has, and lists each pair of provinces that was parted or newly met. At every stage it names the provinces that are lifted, in order of id, and the pieces that are left out.
- The key says what a hexagon stands for once the cracking begins, and what the tallest column does once they begin to rise. It shows at most 32 letters of the figure's name, and 24 of the figure. It's in the top left corner of the map and of the SVG, or just below the map in a phone's narrow window.
- If anyone is lifted, a hexagon stands for the other provinces' people over their targets. The summary says that it's about those alone, and the key adds "fewer in the smallest provinces".
- Differences come before names. A label shows at most 24 letters of a name, and moves in from the map's edge, or up or down to clear the key or a crowd. The table cuts short a long name or figure, and on a phone a very long population. It never scrolls sideways in a window that's 320 or more wide.
- Once the map has cracked, every province's name stands on its first piece or has a thin line to it, in the SVG too. On the raised map that goes by what's seen at the label's middle, so its own wall counts, and a top behind another's column doesn't. The line ends on a near top, in view and clear of the labels and the key if it can. If the whole piece is hidden, it ends where the nearest top would be.
- Each later piece that stays shows the name in smaller letters at every stage, if that fits with its middle on the piece, inside the map and clear of the other labels. It's tried at the piece's heart, and then all over it. While the map is cracking, it glides from the paint to the hexagons.
- When a province is added or selected, the table's rows scroll just enough to show it, and nothing else scrolls. If the map is cooling or melting then, they follow the row until the map stops.

### Entries and clicks

- An entry that's out of range, empty or no number changes nothing. It stays in its field, above a sentence that gives the range, until it's corrected or another province or world takes its place.
- A valid entry is saved when its field is left, when the map or a control is pressed, and when the page is hidden or closed.
- A height may have commas between groups of three digits, in an English browser. One that could only be a decimal point, as in 1,5 or 0,125, is refused. Where English has a decimal comma, as in South Africa, that's what it is.
- A click or a tap acts on what was under it when it was pressed, even during an entry, and on nothing that appears there afterward. A button that was disabled then does nothing. A trade is made on the board that was showing, so it's dropped like any other if the entry changes that.
- The map stays where it is when a trade is made or taken back. The raised map only draws back if a traded column would be out of the picture. A double click makes one trade, even if that uncovers another column.
- A fill stops at the map's edge, so a line from edge to edge divides the sea.

## Known limits

- **A province can be left short,** and the map with it, if it's walled in by hexagons that no trade can take. Of 16,000 random doodles with 50 to 150 hexagons, 4 left a province short, and 1 left one over.
- **A province can end well over its target.** A cut can't cross a piece that it would break, it gives up after sinking as many hexagons as the map is wide, and it's only kept if it brings the provinces nearer their targets in all. None of 10,000 random maps with one moat ended over, but 8 of 6,000 with nested discs did, by up to 20 hexagons.
- **The sea's last cut doesn't cover a moat that's two provinces,** since neither half is a ring.
- **An exclave inside a moat may end far below its due,** and the mainland then makes that up.
- **Borders and islands can be lost.** A few borders often go when hexagons are few. On random maps about 1 island in 150 ends up touching other land, and many do if close specks have to grow a great deal. On a very crowded map, a piece can move several hexagons from its place.
- **A province that gathers may leave a long, thin mainland** for a rounder islet.
- **A province with no name sorts last by name,** both ways.
- **A file's refused trades still count** in "Take back 3 trades".
- **A browser that's killed** can lose its last minute of saves.

## The code

| In site/src | What it holds |
|-|-|
| rules/ | These are plain functions, with most of the claims. world.stet has the `World` that's saved, and its `Recipe`, which is all that a cooling depends on. cooling.stet lists the cooling's steps, and says why each is there. |
| drawing/ | These plain functions turn a cooling and a point on the timeline into shapes, colors and words. |
| state/ | atlas.stet has the world and the ways to change it, and player.stet has the timeline. The other files each keep one thing, such as Undo, the selection or the labels' places. |
| views/ | These are the markup and its styles. A new field for a number is one tag from number_fields.stet. |

A file's tests are beside it. The page tests share helpers.tests, and worlds to test on are in rules/worlds.tests.

The page uses Stet's look, data table, undo, menus, dialog, toasts, tooltips, shortcuts, icons and file button. It leaves out extra/zoomable, whose drag pans a picture, since a drag here paints or turns the map. It leaves out widgets/tabs too, since the stages are marks on one slider and have no panels.
