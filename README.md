# Will the Sofa Fit

A web page that looks for a way to slide, turn, upend and lift a sofa through your doors, hallways and stairs, before you pay for it. It needs no server, and keeps your measurements in the browser.

1. In **Home**, draw rooms, doorways and obstacles, and type their sizes, heights and levels. Rooms that touch are one open space, which is how to draw a bend in a hall. Any room can be made stairs.
2. In **Sofa**, enter its measurements, with and without legs. Here and in **Home**, a size can be typed as the shop or the tape gives it, such as `2.1 m`, `83"` or `29 3/4 in`.
3. Press **Find a way in**, or steer it through yourself in **By hand**, by dragging or with the keys.

The answer is a replay, in 3D and on the plan, with the sofa that was checked, directions, the tightest moment, and what to take off first. The link button shares the home and the sofa. A link or an example asks before it replaces a home of your own.

It's written in Stet, whose pages are experimental, and has only been tried in Chromium.

    stet run --watch    # serves it on this computer
    stet test           # runs the tests, some of which need Chromium
    stet prove          # proves the claims
    stet release        # writes the site to site/dist

## Open question

- Which way should a length be rounded? The ticket asks only for a whole number less than 1 cm away. The nearest could turn a sofa that doesn't fit into one that does, so it's rounded against the sofa, as "Typing a length" says. So a sofa of 210.1 becomes 211, and a doorway of 74.9 becomes 74.

## The rules that it keeps

**A route never passes through a wall, a floor or a step, or tips the sofa where there's no room.** The search only proposes. The page can only replay a `Route` (rules/route.stet), which checks each step, and steering by hand builds one too.

- *Proved:* the blocks that stand for the home fill just the cubic centimeters, within 100 m, that its measurements give to each wall, floor, step, ceiling, lintel, door and obstacle. The boxes that stand for the sofa are just the measured sofa, with 2 mm all round.
- *Proved:* the boxes touch none of the blocks, other than the listed doors. For a floor or a step, it's enough that an upright box round the bare sofa does no more than touch it. That holds at the start and all through each step, with each corner moving in a straight line, as it does in the replay. A step moves at most 3 cm each way and rotates at most 3°, or else trades a roll for an equal turn while the sofa is on end.
- *Proved:* no route is shown while two doorways overlap, since each would cut away the other's frame. That the page names the two, and allows doorways side by side as double doors, is *only tested*.
- *Only tested:* where a box's corners are once it's rotated and moved, which takes sines and cosines, that the 2 mm cover the arcs that they really follow, that the upright box holds the sofa, that such a trade doesn't move the sofa, and the drawing.

**The sofa is never held out of reach.**

- *Proved:* all through each step of any route, searched or steered, there's a point of the sofa that's within 100 cm of whichever floor or step it's over.
- *Only tested:* where that point is once it's rotated, that a sofa which is in reach isn't refused, and the words for a move that's stopped.

**An answer goes all the way, and does only what was allowed.**

- *Proved:* every corner of the sofa begins in the first room and ends in the last, and neither is stairs. Both times the sofa is flat, with its middle on a room's floor. A search's answer doesn't take off legs or doors, or tip or roll the sofa at all, unless it was given that option. Without **Lift it**, it stays at one level, and some point of it is always on the floor. The options don't apply to steering by hand.
- *Only tested:* that the checkboxes set those options, that changing one clears the verdict, and that lifting is the last resort.

**A failed search says only that no route was found.**

- *Proved:* a failure keeps only the measurements that were asked about. It has no reason, no part of a route and no earlier answer for the page to show. A proposal that breaks a rule above is the same failure.
- *Only tested:* the words, and that nothing else appears on the screen.

**Every door removed for the route is listed exactly once.**

- *Proved:* a route's list has no door twice, and the sofa clears every door that isn't on it. In an answer, each entry is a doorway of the home that has a door in it. No two doors are given the same name, letter for letter.
- *Only tested:* a door that isn't in the way stays on, names that differ only in spacing or invisible characters are told apart too, and the page prints the list.

**A door that can't open all the way counts as shut.** A door sweeps a quarter circle on the side that it opens to. The center is the doorway's corner at the hinges, the radius is the doorway's width, and it reaches from the doorway's floor to its top. If a wall, an obstacle, a higher floor or step, a ceiling or the top of a frame reaches into that space, the door can't open. Touching doesn't count, and nor do other doors or the sofa. While it's on, such a door fills its doorway, so a route through there takes it off. The page doesn't work out how far it does open, so it may take off a door that would have let the sofa by.

- *Proved:* a door is shut just when something reaches into that space, and it then fills its doorway in the blocks that routes and gaps are checked against. If any of the sofa enters that doorway, above its floor, the door is on the route's list exactly once. The thing that's named as in its way really is.
- *Only tested:* that a route which passes it by leaves it on, that both pictures draw it shut, and the words in the list and in the door's fields.

**No verdict or route shows for other measurements, or while a field holds something other than the number in use.**

- *Proved:* the page can only get a verdict, an answer or a steered route (outcomes/) by giving the measurements and the text that's been typed. It gets one just when it's about that home and sofa, no text is refused, and all of it reads as the numbers in use, with no rounding. Typing keeps the new text, and every other field's. Text that the page can't read is always refused, so it never gets a verdict.
- *Proved:* a number that's taken becomes exactly that measurement. One outside the range that the field gives is never taken, and one inside it always is, other than for the steps of a room that isn't stairs, and for a wall's thickness and a room's width and depth, which are covered below. That a wall has come out as thick as was asked is checked on every call.
- *Proved:* taking a number never opens two rooms to each other, or thins the wall of a doorway, unless the number is for a doorway in that wall. Where rooms move, that's checked on every call. Which doorways share a wall, and that an ordinary wall thickness is taken, are *only tested*. A number can still leave a wall thicker, or a doorway with no room behind it.
- *Only tested:* that the page gives the current measurements and text, and draws what it gets. So are the ranges, reading text as a number, and all that's under "Refused text" below. One test tries bad and good text in every field that it finds on the page, and another compares random orders of edits, searches and Undo with a small model.

**A length that comes to whole centimeters is taken as exactly that, in any unit.**

- *Proved:* once text has been read as numbers and units, it becomes a whole number just when its exact length is in the field's range. That number is less than 1 cm from the length, and equals it if it's whole. It's never less than the length for the sofa, an obstacle or a wall, and never more for a room or a doorway's width and height.
- *Only tested:* reading the text as those numbers and units, which text can't be read, that the field then shows the number, and that a phone is asked for the keys for text. No real phone has been tried.

**A room's size is never refused without a true reason.** A width or depth in range is taken, unless that would open two rooms to each other, thin a doorway's wall or push a room off the plan. There are two ways to take it: the rooms beyond the wall move along with it, or the room is resized alone.

- *Proved:* it's taken whenever resizing the room alone does none of those harms. It's also taken whenever moving the others does none, so long as every obstacle is at least that far from the edge of the plan, which is 30 m out.
- *Proved:* the reason for a refusal is a harm that one of the two ways really does, and a field refuses a number as it's typed for no other reason.
- *Only tested:* the words for each reason, and that the page saves a size once it's taken.

**The tightest moment is marked.**

- *Proved:* each pose of an answer has the gap that was measured at that pose, with the listed doors off. The tightest moment's gap was measured at that moment, and no pose has a smaller one. No gap is said to be from a floor or a step. The directions are made from the same poses.
- *Only tested:* measuring a gap, that the sofa passes no nearer in the middle of a step, to within 2 mm, and wording the directions, including when they say to lift it and what it goes over.

What the measurements mean is written out for the claims, in rules/measured_home.stet, `is_near` in rules/sofa.stet and `stays_within` in rules/reach.stet. The tests have a plain model of their own (search/plain_model.tests), which lays its own treads, digs its own doorways, tries its own doors and swings the sofa along true arcs. It's compared with the blocks, corners, gaps, reach and routes for homes and sofas that are drawn at random. None of these calls the page's code, and they have to stay that way.

That a good route is accepted is *only tested*, and so is the search's skill at finding one. The proofs are about calls that return. They don't rule out a panic, after which no new route is shown.

## Levels, stairs and lifting

- Each room has a floor level, from -2000 to 2000 cm, and its height is measured from its own floor. Where rooms overlap, the higher floor and the lower ceiling count.
- A room that's added or drawn next door starts level with the floor beside it. At the foot of stairs that's their own level, and at their top it's the level that they reach.
- Stairs go up to one side of their room, in 1 to 30 steps of 1 to 40 cm. The first tread is one rise above the room's level. The treads share its length equally, with each edge rounded toward the foot, and its height is the headroom above each. A route's first and last rooms can't be stairs.
- A doorway's floor is the highest floor that it touches, on either side. Its height, its door and that door's swing are measured from there. An obstacle's height is measured from the floor under each part of it.
- The sofa may be lifted so long as some part of it is within 100 cm of the floor or step straight below that part. An obstacle isn't a floor. It starts and ends flat, resting on the floor.
- It may touch floors and steps, and they never count as a gap. All else needs 2 mm, even an obstacle's top.
- The directions say to lift it once it leaves the floor, or its middle passes over a drop. Touching a tread on the way isn't setting it down.
- Without **Lift it**, a search never has the sofa leave the floor or change level. With it, lifting is the last resort: it's tried only if there's no way along one level, even with the legs and doors off.

## Typing a length

This is for the sofa's six measurements, the three sizes of a room or an obstacle, and a doorway's width, height and wall thickness. A level, steps, their rise and a doorway's place along its wall take only whole numbers.

- A number may be followed by cm, mm, m, in or ft, in capitals or not, with or without a space. With no unit it's centimeters. An inch is 2.54 cm.
- `"` means in and `'` means ft, straight or curly. Inches may follow feet, as in `6' 8"`, and need their unit there too.
- Only inches may have a fraction, as in `29 3/4 in` or `3/4 in`. It's written with a slash and is less than one, so `293/4 in`, which has lost its space, is refused.
- A point or a comma before one or two digits is a decimal mark, in any language. More digits after one are refused, except that commas set off thousands in English.
- A length has to be in the field's range as it's typed, before any rounding.
- One that comes to whole centimeters is taken as exactly that. Any other is rounded against the sofa: up for the sofa, an obstacle and a wall's thickness, and down for a room and a doorway's width and height. The field then shows that number.

## Refused text

- Text that the field can't read, or that's outside its range, is refused as it's typed. The field keeps it and is marked, with its range beside it. A wall thickness or a room's size that the plan has no room for is refused too, with that reason instead, and Enter tries it again.
- Meanwhile there's no search, steering, verdict or replay, and By hand's buttons are disabled. One refused field is named beside **Find a way in**, and the button leads to it.
- A good number is taken at Enter, or on leaving the field. Until then, a verdict for the old number is hidden, even if the text will be rounded to that number.
- A refusal ends at a good value, at Escape in its field, or when its thing is removed or replaced by an example or a shared plan. One for steps or their rise also ends when she makes the stairs a room again. All end on Undo, Redo or a reload. Dragging the thing doesn't end one, and nor does another tab, unless it takes the thing away.
- Refused text is never saved or shared, and isn't a step to undo.

## Its limits

- Lengths are kept in whole centimeters, and a route is checked against those, not against what was typed. Each is rounded by itself, so what's worked out from them can still be under 1 cm in the sofa's favor. The arms' height with the legs off is one such, and a door's swing is another.
- Walls are square to each other, and a flight of stairs is straight, so draw a turn as a landing. No room lies above another. The starting place is a room too, so draw a large one for outdoors.
- The sofa is rigid: a base as high as its arms, with a back on it. The space between its legs counts as solid. It needs more than 2 mm all round, so an exact fit is refused.
- It starts flat and square to the walls of the first room, with every door on, and there's no route if it can't. It never starts on end, as from an elevator. It has arrived once it's flat on the floor and wholly inside the last room.
- It can rest on a step however it's held. It can touch the side of one only while it slides, and a slanting face needs 2 mm from a step's edge. Nothing checks that it would balance, or that there's room for the movers.
- An obstacle moves with the room that has most of it, and a wall that comes in pushes it along.
- A door that's on, and can open, is 4 cm thick, and stands open at a right angle inside its frame. One that can't open that far counts as shut, however nearly it does.
- The search works in steps of 1 cm and 3°, tips and rolls the sofa only while it's square to the walls, and gives up on a very large plan. It never goes under an open door, and without **Lift it** it keeps all of the sofa off any lower floor. So it can miss a route. It takes off legs before doors, and takes nothing off just to gain room. Once it has to lift, it may carry the sofa over something that it could have gone round.
- The search took 3 seconds on the first example, 10 on the house with stairs, and about 40 on a cramped house of nine rooms. With lifting, it can take minutes to give up on a very large plan, such as 40 m of stairs.
- Drawing the plan may need a pointer. The keyboard can add a room next door and set every size, level and flight. It can't add or move an obstacle, move a room, join rooms into a bend, add a doorway between existing rooms, pan a zoomed plan or tilt the 3D view.
- A route that's steered by hand isn't kept over a reload or an edit, even of a name.
- A typical sofa replaces your numbers without asking, since Undo brings them back.

## The code

It's all in site/src.

| Folder | Holds |
|-|-|
| rules/ | The home, the sofa, routes and answers, and the claims about them |
| search/ | The search, which runs as Wasm in a worker |
| editing/ | What drags and new measurements do to a plan, reading a length, and the claims about typing, rounding and taking a number |
| outcomes/ | A verdict and a steered route, and the claims about when they may be shown |
| drawing/ | The geometry of the two pictures |
| state/ | The page's vars |
| views/ | Its markup and styles |

It uses Stet's look, icons, tabs, menus, dialog, toasts, tooltips, shortcuts, undo, gestures and zoom buttons. It leaves out these parts:

- The frame of extra/zoomable pans at every drag, and here a drag also draws and steers, on a plan that has no edges.
- extra/panes puts panes in a row, and here the two pictures swap places in one grid, which is rearranged for a phone.
- extra/data_table is for rows to sort and filter, and the list of rooms is a few forms that fold.
