# Will the Sofa Fit

This web page tells you whether a sofa will get into your home, before you pay for it. You give it your rooms, doorways and stairs, and it looks for a way to slide, turn, upend and lift the sofa through them. It needs no server, and keeps your measurements in the browser.

## Get a first answer

You need the Stet toolchain and Node 22.15 or later. Run this in the project's folder, and open the address that it prints.

    stet run

The page opens with an apartment and a three-seater sofa. Press **Find a way in**. After a few seconds it says this, among other things:

    It fits.
    Take the legs off
    Take off Living room door
    1.0 cm from the wall, with the sofa in Hall

The last line is the tightest moment. The page also lists directions, and replays the route in 3D and on the plan.

To try your own home and sofa, take these steps.

1. In **Home**, draw rooms, doorways and obstacles, and type their sizes, heights and levels. Rooms that touch are one open space, which is how to draw a bend in a hall. Any room can be made stairs.
2. In **Sofa**, enter its measurements, with and without legs. You can type a size as the shop or the tape gives it, such as `2.1 m`, `83"` or `29 3/4 in`.
3. Press **Find a way in**, or steer it through yourself in **By hand**, by dragging or with the keys.

The link button shares the home and the sofa. A link or an example asks before it replaces a home of your own. A typical sofa replaces your numbers without asking, since Undo brings them back.

Stet's pages are experimental, and this one has only been tried in Chromium.

## What is proved, and what is only tested

These things are proved for every home and sofa, as the plan has them in whole centimeters.

- A route never passes through a wall, a floor, a ceiling, an obstacle or a door that's on, and never holds the sofa out of reach.
- An answer goes from the first room to the last, and a search does only what you allowed.
- Every door that has to come off is listed exactly once.
- No gap that was measured is smaller than the one that's marked as the tightest.
- A failed search keeps nothing but the question, and no verdict is given for other measurements.
- A number that's taken becomes exactly that measurement, and never knocks two rooms into one. Where rooms move, that is checked on every call.

These things are only tested, and all of the proofs stop short of the first three.

- Working out where the sofa's points are, once it's rotated and moved, takes sines and cosines and is only tested.
- What's on the screen is only tested: that the page gives the rules its current measurements, text and options, and that its words and pictures match what it gets back.
- Finding and accepting a good route is only tested, so "No route was found." doesn't mean that there is none. No proof rules out a panic, after which no new route is shown.
- The words of the directions, the measuring of a gap, the reading of typed text and where an obstacle ends up are only tested.

## The exact rules

### Routes

Every route, searched or steered, is checked one small move at a time before it's shown. These rules are proved.

- The home that's checked has each wall, floor, step, ceiling, door frame, door and obstacle just where the measurements put it. The sofa that's checked is the measured one, with 2 mm added all round.
- That sofa touches none of them, apart from the doors that come off, at the start or during any move. Floors and steps need no 2 mm, since it's enough that an upright box round the bare sofa doesn't go into them.
- A move goes at most 3 cm each way and rotates at most 3°. The one exception is a change of grip while the sofa is on end, where a roll and a turn cancel out.
- Some point of the sofa is always within 100 cm of the floor or step straight below that point. An obstacle isn't a floor.
- Every corner of the sofa begins in the first room and ends in the last, and neither room is stairs. Both times the sofa is flat, with its middle on a room's floor.
- No route is shown while two doorways overlap, since each would cut away the other's frame.

It's only tested that the upright box holds the sofa, that a change of grip doesn't move it, and that a sofa which is in reach isn't refused. The proof has each corner move in a straight line, as it does in the replay, so it's only tested that the 2 mm cover a real corner's arc. It's also only tested that the page names two doorways that overlap, and allows two side by side as double doors.

### The search and its answer

These rules are proved.

- A search's answer doesn't take off legs or doors, or tip or roll the sofa at all, unless it was given that option. Without **Lift it**, the sofa stays at one level, and some point of it is always on the floor. The options don't apply to steering by hand.
- A failure keeps only the measurements that were asked about. It has no reason, no part of a route and no earlier answer for the page to show. If the search comes up with a route that breaks a rule, that's the same failure.
- A verdict or a route is given just when it's for the current home and sofa, no field is refused, and any text that's been typed is exactly the number in use.
- A gap is measured at the start and after every move, with the listed doors off, and none is smaller than the one that's given as the tightest. That one was measured at the moment that's given for it. A floor or a step never counts as a gap.

These are only tested.

- The search takes off legs before doors, and takes nothing off just to gain room. Lifting is its last resort, which it tries only if there's no way along one level, even with the legs and doors off.
- Changing an option clears the verdict.
- A gap is measured correctly, and the sofa passes no nearer in the middle of a move, to within 2 mm. A tightest moment of under 2 cm gets a warning.
- If the browser asks for reduced motion, the replay shows the tightest moment and doesn't play by itself.

### Directions

It's proved that the directions are made from the route that's shown. All that they say is only tested.

- A direction with a distance and a heading is a straight run. While it's shown, the sofa's middle stays within 25 cm, on the plan, of the line from where it begins to where it ends. So a bend, or doubling back, starts a new direction, whether the sofa is slid or lifted, searched or steered.
- A direction that names a doorway, stairs or an obstacle gives no distance or heading, and may go round a bend.
- A turn of under 30° within one direction isn't mentioned.
- The directions say to lift the sofa once it leaves the floor, or its middle passes over a drop. Touching a tread on the way isn't setting it down.

### Doors

A door that's on, and can open, is 4 cm thick, and stands open at a right angle inside its frame. To get there it sweeps a quarter circle on the side that it opens to. The center is the doorway's corner at the hinges, the radius is the doorway's width, and it reaches from the doorway's floor to its top.

If a wall, an obstacle, a higher floor or step, a ceiling or the top of a frame reaches into that space, the door counts as shut, however nearly it opens. Touching doesn't count, and nor do other doors or the sofa. A shut door fills its doorway while it's on, so a route through there takes it off.

These rules are proved.

- A door is shut just when something reaches into that space, and the thing that's named as in its way really is. Routes and gaps are then checked with it filling its doorway. If any of the sofa enters that doorway, above its floor, the door is on the route's list exactly once.
- A route's list has no door twice, and the sofa clears every door that isn't on it. In an answer, each entry is a doorway of the home that has a door in it.
- No two doors are given the same name, letter for letter.

It's only tested that a door which isn't in the way stays on, shut or not, and that names which differ only in spacing or invisible characters are told apart too.

### Levels and stairs

- Each room has a floor level, from -2000 to 2000 cm, and its height is measured from its own floor. Where rooms overlap, the higher floor and the lower ceiling count.
- A room that's added or drawn next door starts level with the floor beside it. At the foot of stairs that's their own level, and at their top it's the level that they reach.
- Stairs go up to one side of their room, in 1 to 30 steps of 1 to 40 cm. The first tread is one rise above the room's level. The treads share its length equally, with each edge rounded toward the foot, and its height is the headroom above each.
- A doorway's floor is the highest floor that it touches, on either side. Its height, its door and that door's swing are measured from there.
- An obstacle's height is measured from the floor under each part of it. The sofa needs 2 mm even from its top.

### Typing a length

This is for the sofa's six measurements, the three sizes of a room or an obstacle, and a doorway's width, height and wall thickness. A level, steps, their rise and a doorway's place along its wall take only whole numbers.

- A number may be followed by cm, mm, m, in or ft, in capitals or not, with or without a space. With no unit it's centimeters. An inch is 2.54 cm.
- `"` means in and `'` means ft, straight or curly. Inches may follow feet, as in `6' 8"`, and need their unit there too.
- Only inches may have a fraction, as in `29 3/4 in` or `3/4 in`. It's written with a slash and is less than one, so `293/4 in`, which has lost its space, is refused.
- A point or a comma before one or two digits is a decimal mark, in any language. More digits after one are refused, except that commas set off thousands in English.
- A length has to be in the field's range as it's typed, before any rounding.
- One that comes to whole centimeters is taken as exactly that. Any other is rounded against the sofa, by less than 1 cm. That's up for the sofa, an obstacle and a wall's thickness, and down for a room and a doorway's width and height. The field then shows that number.

The last two rules are proved, once the text has been read as numbers and units. Reading it is only tested, and so are what the field then shows and that a phone is asked for the keys for text. No real phone has been tried.

### Refused text

- Text that the field can't read, or that's outside its range, is refused as it's typed. The field keeps it and is marked, with its range beside it. A number that the plan has no room for is refused too, with that reason instead, and Enter tries it again.
- Meanwhile there's no search, steering, verdict or replay, and By hand's buttons are disabled. One refused field is named beside **Find a way in**, and the button leads to it.
- A good number is taken at Enter, or on leaving the field. Until then, a verdict for the old number is hidden, even if the text will be rounded to that number.
- A refusal ends at a good value, at Escape in its field, or when its thing is removed or replaced by an example or a shared plan. One for steps or their rise also ends when you make the stairs a room again. All end on Undo, Redo or a reload. Dragging the thing doesn't end one, and nor does another tab, unless it takes the thing away.
- Refused text is never saved or shared, and isn't a step to undo.

It's proved that text which can't be read is always refused, that a field refuses a number only for the reason that it can't be taken, and that typing in one field doesn't lose the text in another. The rest is only tested.

### What a typed number may do

A number that's taken becomes exactly that measurement. It may leave a wall thicker, or a doorway with no room behind it, but it never does any of these four harms.

1. It never opens two rooms to each other.
2. It never thins a doorway's wall, unless it's typed for a doorway in that wall.
3. It never leads a doorway to a different room. A doorway's place along its wall is the exception, and may lead it anywhere.
4. It never shifts two other rooms against each other. Two that touched move together or not at all, and two that shared a doorway still do, without sliding along its wall. "Other" leaves out the room that's resized, or the two that the measured wall is between.

A number outside its field's range is never taken, and nor are steps or a rise for a room that isn't stairs. Any other number is taken, except in these cases.

- A doorway's width is refused if it would lead that doorway to a different room. That takes two rooms behind the one doorway, both within 80 cm.
- A doorway's place is refused if an obstacle in it would go past the edge of the plan, which is 30 m out.
- A room's width or depth is refused if each of the four ways below does harm or can't be drawn. The field gives a reason that's true of one of the first two ways.
- A wall's thickness is refused if its doorway has no room behind it, if the first way would take something off the plan, or if each of the first two joins or parts rooms or thins another wall. It's also refused if each of the four does harm, joins or parts rooms, or can't be drawn.

There are four ways to make room for a room's width or depth, or for a wall's thickness.

| Way | For a room, this moves | For a wall, this moves | All the rooms beyond |
|-|-|-|-|
| 1 | Its right or bottom wall | The room behind the doorway | Move along |
| 2 | Its right or bottom wall | The room behind the doorway | Stay |
| 3 | Its left or top wall | The doorway's own room | Move along |
| 4 | Its left or top wall | The doorway's own room | Stay |

No way may take anything off the plan. A room's doorways stay where they are along their walls, so ways 3 and 4 change their distance from its left or top, and can't be drawn if the wall would come in past the start of one.

The first choice is the better of ways 1 and 2 that opens and thins no wall. Better means that it parts fewer rooms, and then that it changes fewer doorways' walls. If there's no first choice, or it does harm, the page takes the best of all four that does none. A wall's thickness may slide one of that wall's own two rooms past a neighbor, but only as the last resort. Two rooms side by side along a hall couldn't otherwise have a thicker wall between them.

The proofs cover this as follows.

- It's proved that the measurement becomes the number, and that it does none of the first three harms. The fourth is proved for a room's width or depth and for a wall's thickness, which are the numbers that move rooms. For those, the harms and the new thickness are checked on every call. So is where a doorway leads at a new width.
- It's proved that a number is refused only in the cases above, except that when a wall's thickness is refused is only tested.
- The proofs are loose about obstacles at the edge of the plan. They let a way count as undrawable if the same move would take any obstacle off the plan, or any in a doorway if the room is resized alone. Likewise, they let a doorway's place be refused if the same move across its wall would take its obstacle off the plan. So a reason about an obstacle is proved of some obstacle in a doorway, and not of one that would really move.
- The ranges themselves, which doorways share a wall, which way is chosen and that the page then saves the size are only tested.

### Obstacles

- An obstacle goes with the room or the doorway that has most of it, whether that's moved by a number, a drag or a button, or is removed. In a tie it's the doorway.
- One in a doorway keeps its distance from the doorway's top or left end, and from the doorway's own room, even while there's no room behind it.
- A wall that comes in pushes it along, and so does the side of a doorway. A thinner wall pulls in one that it would leave outside its doorway.
- When its width or depth is typed, one that touches a wall at either end keeps its back to that wall, and comes out of it if it was partly inside. If it touches both, its back is to the one that it isn't in, or else to the left or top one.
- Any other grows to the right or toward the bottom, and goes on the other way once it meets a wall. What the space can't hold goes into the wall ahead of it, and can come out in the next room. One that's sized at the edge of the plan stops there.

It's proved that the one function which moves obstacles along with rooms and doorways loses none, and changes only their places. Where they end up is only tested.

## Its limits

- Lengths are kept in whole centimeters, and a route is checked against those, not against what was typed. The page says that they're rounded "on the safe side", and each is, by itself. What's worked out from them can still be under 1 cm in the sofa's favor. The arms' height with the legs off is one such, and a door's swing is another.
- A smaller size can wall off a room without a word. In the house with stairs, a Landing of 119 in place of 120 leaves a wall 1 cm thick across the way into the Bedroom.
- A doorway with no room behind it doesn't remember the room that it led to. Later numbers may move that room away, or put another behind the doorway.
- Walls are square to each other, and a flight of stairs is straight, so draw a turn as a landing. No room lies above another. The starting place is a room too, so draw a large one for outdoors.
- The sofa is a rigid base as high as its arms, with a back on it. The space between its legs counts as solid. It needs more than 2 mm all round, so an exact fit is refused.
- It starts flat and square to the walls of the first room, with every door on, and there's no route if it can't. It never starts on end, as from an elevator.
- It can rest on a step however it's held. It can touch the side of one only while it slides, and a slanting face needs 2 mm from a step's edge. Nothing checks that it would balance, or that there's room for the movers.
- The page doesn't work out how far a shut door does open, and never closes an open one. So it may take off a door that would have let the sofa by, or that you could just close.
- The search works in steps of 1 cm and 3°, tips and rolls the sofa only while it's square to the walls, and gives up on a very large plan. It never goes under an open door, and without **Lift it** it keeps all of the sofa off any lower floor. So it can miss a route. Once it has to lift, it may carry the sofa over something that it could have gone round.
- The search can need a spare centimeter. A 120 × 90 × 90 box finds no route through a 91 cm doorway, though a 120 × 89 × 89 one passes 90.
- Allowing more can lose a route, and the page doesn't suggest allowing less. On 15 rooms of 350 × 350 the search can give up after about 30 seconds, and yet find a way once **Stand it on end** is unticked.
- The search took 3 seconds on the first example, 10 on the house with stairs, and about 40 on a cramped house of nine rooms. With lifting, it can take minutes to give up on a very large plan, such as 40 m of stairs.
- Drawing the plan may need a pointer. The keyboard can add a room next door and set every size, level and flight. It can't add or move an obstacle, move a room, join rooms into a bend, add a doorway between existing rooms, pan a zoomed plan or tilt the 3D view.
- A route that's steered by hand isn't kept over a reload or an edit, even of a name.

## The code

    stet run --watch    # serves it, and rebuilds it at each change
    stet test           # runs the tests, some of which need Chromium
    stet prove          # proves the claims
    stet release        # writes the site to site/dist

It's all in site/src.

| Folder | Holds |
|-|-|
| rules/ | The home, the sofa, routes, answers and directions, and the claims about them |
| search/ | The search, which runs as Wasm in a worker |
| editing/ | What drags and typed numbers do to a plan, and the claims about typing, rounding and taking a number |
| outcomes/ | A verdict and a steered route, and the claims about when they may be shown |
| drawing/ | The geometry of the two pictures |
| state/ | The page's vars |
| views/ | Its markup and styles |

To follow a route's check, start at rules/route.stet. To follow a typed number, start at `Measurement.set_to` in editing/measurements.stet. The four ways are in ways.stet, and the order of preference is in preference.stet.

Some code says a second time what the page does, so that one slip can't change both. Never merge it with the code that it checks, or have them share constants.

- What the measurements mean is written out for the claims, in rules/measured_home.stet, `is_near` in rules/sofa.stet and `stays_within` in rules/reach.stet. None of these calls the page's code, except that `stays_within` asks where a point of the sofa is.
- What a typed number may do is written out in editing/harms.stet and editing/promises.stet. They do ask the page's code for a field's range, the four ways, a doorway's room and wall, and what holds an obstacle.
- The tests have a plain model in search/plain_model.tests, which calls none of the page's code. It lays its own treads, digs its own doorways, tries its own doors and swings the sofa along true arcs. It's compared with the page's solids, corners, gaps, reach, routes and directions.

The tests share their homes and sofas in rules/fixtures.tests, and draw random ones in rules/drawn.tests. The page tests share visits.tests to open the page and its fields, and verdicts.tests to search and read the answer.

It uses Stet's look, icons, tabs, menus, dialog, toasts, tooltips, shortcuts, undo, gestures and zoom buttons. It leaves out these parts:

- The frame of extra/zoomable pans at every drag, and here a drag also draws and steers, on a plan that has no edges.
- extra/panes puts panes in a row, and here the two pictures swap places in one grid, which is rearranged for a phone.
- extra/data_table is for rows to sort and filter, and the list of rooms is a few forms that fold.
