# Will the Sofa Fit

A web page that looks for a way to slide, turn, upend and lift a sofa through your doors, hallways and stairs, before you pay for it. It needs no server, and keeps your measurements in the browser.

1. In **Home**, draw rooms, doorways and obstacles, and type their sizes, heights and levels. Rooms that touch are one open space, which is how to draw a bend in a hall. Any room can be made stairs.
2. In **Sofa**, enter its measurements, with and without legs. Here and in **Home**, a size can be typed as the shop or the tape gives it, such as `2.1 m`, `83"` or `29 3/4 in`.
3. Press **Find a way in**, or steer it through yourself in **By hand**, by dragging or with the keys.

The answer is a replay, in 3D and on the plan, with the sofa that was checked, directions, the tightest moment, and what to take off first. The link button shares the home and the sofa. A link or an example asks before it replaces a home of your own.

It's written in Stet, whose pages are experimental, and has only been tried in Chromium.

    stet run --watch    # serves it on this computer
    stet test           # runs the tests, some of which need Chromium
    stet prove          # proves the claims
    stet release        # writes the site to site/dist

## The rules that it keeps

These hold for the home as the plan shows it, in whole centimeters. Three gaps are shared by all of the proofs below:

- Where the sofa's corners and other points are, once it's rotated and moved, takes sines and cosines and is *only tested*.
- What's on the screen is *only tested*: that the page gives the rules its current measurements, text and options, and that its words and pictures match what it gets back.
- No proof says that a route is found or accepted when there is one, or rules out a panic. Finding and accepting good routes is *only tested*. After a panic, no new route is shown.

**A route never passes through a wall, a floor or a step, or tips the sofa where there's no room.** Every route, searched or steered, is checked one small move at a time before it's shown (rules/route.stet).

- *Proved:* the home that's checked has each wall, floor, step, ceiling, door frame, door and obstacle just where the measurements put it. The sofa that's checked is the measured one, with 2 mm added all round.
- *Proved:* that sofa touches none of them, apart from the doors that come off, at the start or during any move. Floors and steps need no 2 mm: it's enough that an upright box round the bare sofa doesn't go into them.
- *Proved:* a move goes at most 3 cm each way and rotates at most 3°. The one exception is a change of grip while the sofa is on end, where a roll and a turn cancel out.
- *Proved:* no route is shown while two doorways overlap, since each would cut away the other's frame. That the page names the two, and allows doorways side by side as double doors, is *only tested*.
- *Only tested:* that the upright box holds the sofa, and that a change of grip doesn't move it. The proof has each corner move in a straight line, as it does in the replay, so it's also only tested that the 2 mm cover a real corner's arc.

**The sofa is never held out of reach.**

- *Proved:* all through any route, searched or steered, some point of the sofa is within 100 cm of the floor or step below that point.
- *Only tested:* that a sofa which is in reach isn't refused.

**An answer goes all the way, and does only what was allowed.**

- *Proved:* every corner of the sofa begins in the first room and ends in the last, and neither is stairs. Both times the sofa is flat, with its middle on a room's floor. A search's answer doesn't take off legs or doors, or tip or roll the sofa at all, unless it was given that option. Without **Lift it**, it stays at one level, and some point of it is always on the floor. The options don't apply to steering by hand.
- *Only tested:* that changing an option clears the verdict, and that lifting is the last resort.

**A direction with a distance and a heading is a straight run of the route.** While it's shown, the sofa's middle stays within 25 cm, on the plan, of the line from where it begins to where it ends. So a bend, or doubling back, starts a new direction, whether the sofa is slid or lifted, searched or steered.

- *Proved:* the directions are made from the route that's shown.
- *Only tested:* all that they say, including this rule. The plain model follows them along a thousand wandering routes, and along those that the tests search for.

**A failed search says only that no route was found.**

- *Proved:* a failure keeps only the measurements that were asked about. It has no reason, no part of a route and no earlier answer for the page to show. If the search comes up with a route that breaks a rule above, that's the same failure.

**Every door removed for the route is listed exactly once.**

- *Proved:* a route's list has no door twice, and the sofa clears every door that isn't on it. In an answer, each entry is a doorway of the home that has a door in it. No two doors are given the same name, letter for letter.
- *Only tested:* that a door which isn't in the way stays on, and that names which differ only in spacing or invisible characters are told apart too.

**A door that can't open all the way counts as shut.** A door sweeps a quarter circle on the side that it opens to. The center is the doorway's corner at the hinges, the radius is the doorway's width, and it reaches from the doorway's floor to its top. If a wall, an obstacle, a higher floor or step, a ceiling or the top of a frame reaches into that space, the door can't open. Touching doesn't count, and nor do other doors or the sofa. While it's on, such a door fills its doorway, so a route through there takes it off. The page doesn't work out how far it does open, so it may take off a door that would have let the sofa by.

- *Proved:* a door is shut just when something reaches into that space, and routes and gaps are then checked with it filling its doorway. If any of the sofa enters that doorway, above its floor, the door is on the route's list exactly once. The thing that's named as in its way really is.
- *Only tested:* that a route which passes it by leaves it on.

**No verdict or route shows for other measurements, or while a field holds something other than the number in use.**

- *Proved:* a verdict or a route is given just when it's for the current home and sofa, no field is refused, and any text that's been typed is exactly the number in use.
- *Proved:* text that the page can't read is always refused, so it never gets a verdict. Typing in one field doesn't lose the text in another.
- *Only tested:* reading the text, and all that's under "Refused text" below. One test tries bad and good text in every field that it finds on the page, and another compares random orders of edits, searches and Undo with a small model.

**A number that's taken becomes exactly that measurement, and never knocks two rooms into one.**

- *Proved:* the measurement becomes that number. For a wall's thickness, that's checked on every call.
- *Proved:* a number outside the field's range is never taken. One inside it always is, except for a wall's thickness, a room's width and depth (see below), the steps of a room that isn't stairs, a doorway's width that would lead it to a different room, and a doorway's place if an obstacle in it is too near the edge of the plan.
- *Proved:* a number never opens two rooms to each other. It never thins a doorway's wall either, unless it's typed for a doorway in that wall. Where rooms move, both are checked on every call.
- *Only tested:* the ranges themselves, which doorways share a wall, and that an ordinary wall thickness is taken.
- *Not proved:* that all else stays as it was. A number can leave a wall thicker, or a doorway with no room behind it.

**A typed size never leads a doorway to a different room, or shifts two other rooms against each other.**

- *Proved:* if a doorway has a room behind it before and after a size is typed, it joins the same two rooms.
- *Proved:* after a room's size or a wall's thickness, two other rooms that touched have moved together or not at all. Two that shared a doorway still do, and haven't slid along its wall. "Other" leaves out the room that's resized, or the two that the measured doorway joins.
- Both are checked on every call.
- *Only tested:* which way is chosen, of those under "Making room for a size".

**An obstacle is never left behind, or sized into a wall while there's space for it.** "Obstacles" below has the details.

- *Proved:* any size in range is taken for it. The one function that moves obstacles along with rooms and doorways loses none, and changes only their places.
- *Only tested:* where it ends up. Drawn homes are put through every kind of number, drag and button that moves a room or a doorway, and typed sizes are compared with walls that are found a centimeter at a time.

**A length that comes to whole centimeters is taken as exactly that, in any unit.**

- *Proved:* once text has been read as numbers and units, it becomes a whole number just when its exact length is in the field's range. That number is less than 1 cm from the length, and equals it if it's whole. It's never less than the length for the sofa, an obstacle or a wall, and never more for a room or a doorway's width and height. That's true of each size by itself. Together they can still favor the sofa, as "Its limits" says.
- *Only tested:* reading the text as those numbers and units, which text can't be read, that the field then shows the number, and that a phone is asked for the keys for text. No real phone has been tried.

**A room's size is never refused without a true reason.** A width or depth in range is taken, unless each of the four ways under "Making room for a size" does harm or can't be drawn. The harms are to open two rooms to each other, thin a doorway's wall, lead a doorway to a different room, or shift two other rooms against each other.

- *Proved:* it's taken whenever one of the ways can be drawn and does none of those harms, unless the same move would take some obstacle past the edge of the plan, which is 30 m out. For a room that's resized alone, only an obstacle in a doorway counts.
- *Proved:* the reason for a refusal is true of one of the first two ways, and a field refuses a number as it's typed for no other reason. A reason about the edge of the plan and an obstacle is only proved of some obstacle in a doorway, and not of one that would really move.
- *Only tested:* that the page saves a size once it's taken.

**The tightest moment is marked.**

- *Proved:* a gap is measured at the start and after every move, with the listed doors off, and none is smaller than the one that's given as the tightest. That gap was measured at the moment that's given for it. No gap is said to be from a floor or a step.
- *Only tested:* that a gap is measured correctly, and that the sofa passes no nearer in the middle of a move, to within 2 mm.

What the measurements mean is written out for the claims, in rules/measured_home.stet, `is_near` in rules/sofa.stet and `stays_within` in rules/reach.stet. The tests have a plain model of their own (search/plain_model.tests), which lays its own treads, digs its own doorways, tries its own doors and swings the sofa along true arcs. It's compared with the page's solids, corners, gaps, reach and routes for homes and sofas that are drawn at random. None of these calls the page's code, and they have to stay that way. The exception is that `stays_within` asks the page where a point of the sofa is, which is the first gap above.

## Levels, stairs and lifting

- Each room has a floor level, from -2000 to 2000 cm, and its height is measured from its own floor. Where rooms overlap, the higher floor and the lower ceiling count.
- A room that's added or drawn next door starts level with the floor beside it. At the foot of stairs that's their own level, and at their top it's the level that they reach.
- Stairs go up to one side of their room, in 1 to 30 steps of 1 to 40 cm. The first tread is one rise above the room's level. The treads share its length equally, with each edge rounded toward the foot, and its height is the headroom above each. A route's first and last rooms can't be stairs.
- A doorway's floor is the highest floor that it touches, on either side. Its height, its door and that door's swing are measured from there. An obstacle's height is measured from the floor under each part of it.
- The sofa may be lifted so long as some part of it is within 100 cm of the floor or step straight below that part. An obstacle isn't a floor. It starts and ends flat, resting on the floor.
- It may touch floors and steps, and they never count as a gap. All else needs 2 mm, even an obstacle's top.
- The directions say to lift it once it leaves the floor, or its middle passes over a drop. Touching a tread on the way isn't setting it down.
- Without **Lift it**, a search never has the sofa leave the floor or change level. With it, lifting is the last resort: it's tried only if there's no way along one level, even with the legs and doors off.

## Typing a length

This is for the sofa's six measurements, the three sizes of a room or an obstacle, and a doorway's width, height and wall thickness. A level, steps, their rise and a doorway's place along its wall take only whole numbers.

- A number may be followed by cm, mm, m, in or ft, in capitals or not, with or without a space. With no unit it's centimeters. An inch is 2.54 cm.
- `"` means in and `'` means ft, straight or curly. Inches may follow feet, as in `6' 8"`, and need their unit there too.
- Only inches may have a fraction, as in `29 3/4 in` or `3/4 in`. It's written with a slash and is less than one, so `293/4 in`, which has lost its space, is refused.
- A point or a comma before one or two digits is a decimal mark, in any language. More digits after one are refused, except that commas set off thousands in English.
- A length has to be in the field's range as it's typed, before any rounding.
- One that comes to whole centimeters is taken as exactly that. Any other is rounded against the sofa: up for the sofa, an obstacle and a wall's thickness, and down for a room and a doorway's width and height. The field then shows that number.

## Making room for a size

There are four ways to take a room's width or depth:

1. Its right or bottom wall moves, and all the rooms beyond that wall move with it.
2. That wall moves alone.
3. Its left or top wall moves, and all the rooms beyond that wall move with it.
4. That wall moves alone.

The page takes the better of the first two that opens and thins no wall. Better means that it parts fewer rooms, and then that it changes fewer doorways' walls. If there's none, or it would lead a doorway to a different room or shift two other rooms, the page takes the best of all four that does no harm. If there's none of those, it refuses the number and says why.

The room's doorways stay where they are along their walls, and may be left with no room behind them. So 3 and 4 change their distance from its left or top, and can't be drawn if the wall would come in past the start of one. No way may take anything off the plan.

For a wall's thickness, the room behind the doorway moves, with all the rooms beyond that wall or alone. The number is refused if moving them all would take something off the plan, or if each way joins or parts rooms or thins another wall. If the better way would lead a doorway to a different room or shift any two rooms, the page also tries moving the doorway's own room, in the same two ways. Only if none of the four will do may one of those two rooms slide past a neighbor, since two rooms side by side along a hall can't have a thicker wall between them any other way.

A doorway's width is refused if it would lead that doorway to a different room. That takes two rooms behind the one doorway, both within 80 cm. A doorway's place along its wall isn't a size, and may lead it anywhere.

## Obstacles

- An obstacle goes with the room or the doorway that has most of it, whether that's moved by a number, a drag or a button, or is removed. In a tie it's the doorway.
- One in a doorway keeps its distance from the doorway's top or left end, and from the doorway's own room, even while there's no room behind it.
- A wall that comes in pushes it along, and so does the side of a doorway. A thinner wall pulls in one that it would leave outside its doorway.
- When its width or depth is typed, one that touches a wall at either end keeps its back to that wall, and comes out of it if it was partly inside. If it touches both, its back is to the one that it isn't in, or else to the left or top one.
- Any other grows to the right or toward the bottom, and goes on the other way once it meets a wall. What the space can't hold goes into the wall ahead of it, and can come out in the next room.
- A number that would take an obstacle's doorway so far that the obstacle left the plan is refused. One that's sized at the edge of the plan stops there.

## Refused text

- Text that the field can't read, or that's outside its range, is refused as it's typed. The field keeps it and is marked, with its range beside it. A number that the plan has no room for is refused too, with that reason instead, and Enter tries it again.
- Meanwhile there's no search, steering, verdict or replay, and By hand's buttons are disabled. One refused field is named beside **Find a way in**, and the button leads to it.
- A good number is taken at Enter, or on leaving the field. Until then, a verdict for the old number is hidden, even if the text will be rounded to that number.
- A refusal ends at a good value, at Escape in its field, or when its thing is removed or replaced by an example or a shared plan. One for steps or their rise also ends when she makes the stairs a room again. All end on Undo, Redo or a reload. Dragging the thing doesn't end one, and nor does another tab, unless it takes the thing away.
- Refused text is never saved or shared, and isn't a step to undo.

## Its limits

- Lengths are kept in whole centimeters, and a route is checked against those, not against what was typed. The page says that they're rounded "on the safe side", and each is, by itself. What's worked out from them can still be under 1 cm in the sofa's favor. The arms' height with the legs off is one such, and a door's swing is another.
- A smaller size can wall off a room without a word. In the house with stairs, a Landing of 119 in place of 120 leaves a wall 1 cm thick across the way into the Bedroom.
- A doorway with no room behind it doesn't remember the room that it led to. Later numbers may move that room away, or put another behind the doorway.
- Walls are square to each other, and a flight of stairs is straight, so draw a turn as a landing. No room lies above another. The starting place is a room too, so draw a large one for outdoors.
- The sofa is rigid: a base as high as its arms, with a back on it. The space between its legs counts as solid. It needs more than 2 mm all round, so an exact fit is refused.
- It starts flat and square to the walls of the first room, with every door on, and there's no route if it can't. It never starts on end, as from an elevator. It has arrived once it's flat on the floor and wholly inside the last room.
- It can rest on a step however it's held. It can touch the side of one only while it slides, and a slanting face needs 2 mm from a step's edge. Nothing checks that it would balance, or that there's room for the movers.
- A door that's on, and can open, is 4 cm thick, and stands open at a right angle inside its frame. One that can't open that far counts as shut, however nearly it does. The page never closes a door, so it may say to take off one that the sofa only passes by, and that she could just close.
- The search works in steps of 1 cm and 3°, tips and rolls the sofa only while it's square to the walls, and gives up on a very large plan. It never goes under an open door, and without **Lift it** it keeps all of the sofa off any lower floor. So it can miss a route. It takes off legs before doors, and takes nothing off just to gain room. Once it has to lift, it may carry the sofa over something that it could have gone round.
- The search can need a spare centimeter. A 120 × 90 × 90 box finds no route through a 91 cm doorway, though a 120 × 89 × 89 one passes 90.
- Allowing more can lose a route, and the page doesn't suggest allowing less. On 15 rooms of 350 × 350 the search can give up after about 30 seconds, and yet find a way once **Stand it on end** is unticked.
- The search took 3 seconds on the first example, 10 on the house with stairs, and about 40 on a cramped house of nine rooms. With lifting, it can take minutes to give up on a very large plan, such as 40 m of stairs.
- A direction that names a doorway, stairs or an obstacle gives no distance or heading, and may go round a bend. A turn of under 30° within one direction isn't mentioned.
- Drawing the plan may need a pointer. The keyboard can add a room next door and set every size, level and flight. It can't add or move an obstacle, move a room, join rooms into a bend, add a doorway between existing rooms, pan a zoomed plan or tilt the 3D view.
- A route that's steered by hand isn't kept over a reload or an edit, even of a name.
- A typical sofa replaces your numbers without asking, since Undo brings them back.

## The code

It's all in site/src.

| Folder | Holds |
|-|-|
| rules/ | The home, the sofa, routes and answers, and the claims about them |
| search/ | The search, which runs as Wasm in a worker |
| editing/ | What drags and new measurements do to a plan, reading a length, where obstacles go, and the claims about typing, rounding and taking a number |
| outcomes/ | A verdict and a steered route, and the claims about when they may be shown |
| drawing/ | The geometry of the two pictures |
| state/ | The page's vars |
| views/ | Its markup and styles |

It uses Stet's look, icons, tabs, menus, dialog, toasts, tooltips, shortcuts, undo, gestures and zoom buttons. It leaves out these parts:

- The frame of extra/zoomable pans at every drag, and here a drag also draws and steers, on a plan that has no edges.
- extra/panes puts panes in a row, and here the two pictures swap places in one grid, which is rearranged for a phone.
- extra/data_table is for rows to sort and filter, and the list of rooms is a few forms that fold.
