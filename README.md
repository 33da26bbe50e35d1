# Will the Sofa Fit

A web page that looks for a way to slide, turn and upend a sofa through your doors and hallways, before you pay for it. It needs no server, and keeps your measurements in the browser.

1. In **Home**, draw rooms, doorways and obstacles, and type their sizes and heights. Rooms that touch are one open space, which is how to draw a bend in a hall.
2. In **Sofa**, enter its measurements, with and without legs.
3. Press **Find a way in**, or steer it through yourself in **By hand**, by dragging or with the keys.

The answer is a replay, in 3D and on the plan, with the sofa that was checked, directions, the tightest moment, and what to take off first. The link button shares the home and the sofa.

It's written in Stet, whose pages are experimental, and has only been tried in Chromium.

    stet run --watch    # serves it on this computer
    stet test           # runs the tests, some of which need Chromium
    stet prove          # proves the claims
    stet release        # writes the site to site/dist

## The rules that it keeps

**A route never passes through a wall, or tips the sofa where there's no room.** The search only proposes. The page can only replay a `Route` (rules/route.stet), which checks each step, and steering by hand builds one too.

- *Proved:* the boxes that stand for the sofa touch none of the blocks that stand for the home, other than the listed doors. That holds at the start and all through each step, with each corner moving in a straight line, as it does in the replay. Every step has passed the test for being a short one. The walls cover every square centimeter within 100 m that isn't a room or a doorway.
- *Only tested:* turning measurements into those boxes and blocks, working out the corners of a rotated sofa, what counts as a short step, and the drawing. A separate, plain model follows routes along true arcs and checks points on the sofa against the rooms. It's also only tested that a route goes from the screen when a measurement changes.

**A failed search says only that no route was found.** A failure carries no reason and no partial route. What the page then shows is *only tested*, and so is the search's skill at finding routes.

**Every door removed for the route is listed exactly once.**

- *Proved:* a route's list has no door twice, and the sofa clears every door that isn't on it. In an answer, each entry is a door among the home's blocks.
- *Only tested:* a door that isn't in the way stays on, and the page prints the list.

**No verdict or route shows while a field holds something other than the number in use.**

- *Proved:* a number that's taken becomes exactly that measurement. One outside the range that the field gives is never taken, and one inside it always is, other than for a wall's thickness. That a wall has come out as thick as was asked is checked on every call.
- *Only tested:* what those ranges are, reading text as a number, holding back the search, steering and the verdict, and all that's under "Refused text" below. One test tries bad and good text in every field that it finds on the page.

It's also *proved* that the tightest moment has the smallest of the measured gaps. Measuring them is *only tested*, and is done at the end of each step, so the sofa may pass nearer during one.

The proofs are about calls that return. They don't rule out a panic, after which no new route is shown.

## Refused text

- Text that isn't a whole number in its field's range is refused as it's typed. The field keeps it and is marked, with its range beside it. A wall thickness that the plan has no room for is refused too, with that reason instead, and Enter tries it again.
- Meanwhile there's no search, steering, verdict or replay. One refused field is named beside **Find a way in**, and the button leads to it.
- A good number is taken at Enter, or on leaving the field. Until then, a verdict for the old number is hidden.
- A refusal ends at a good value, at Escape in its field, or when its thing is removed or replaced by an example or a shared plan. All end on Undo, Redo or a reload. Dragging the thing doesn't end one, and nor does another tab, unless it takes the thing away.
- Refused text is never saved or shared, and isn't a step to undo.

## What it assumes

- Lengths are whole centimeters. Walls are square to each other, and there are no stairs. The starting place is a room too, so draw a large one for outdoors.
- The sofa is rigid: a base as high as its arms, with a back on it. The space between its legs counts as solid. It needs more than 2 mm all round, so an exact fit is refused.
- Its lowest point stays at the floor, so it isn't lifted over things. It has arrived once it's flat and wholly inside the last room.
- A door that's on is 4 cm thick, and stands open at a right angle inside its frame.
- The search works in steps of 1 cm and 3°, tips and rolls the sofa only while it's square to the walls, and gives up on a very large plan. So it can miss a route. It takes off legs before doors, and takes nothing off just to gain room. It took 3 seconds on the first example, and about 40 on a cramped house of nine rooms.

## The code

It's all in site/src.

| Folder | Holds |
|-|-|
| rules/ | The home, the sofa, routes and answers, and the claims about them |
| search/ | The search, which runs as Wasm in a worker |
| editing/ | What drags and new measurements do to a plan, and the claims about taking a number |
| drawing/ | The geometry of the two pictures |
| state/ | The page's vars |
| views/ | Its markup and styles |

It uses Stet's look, icons, tabs, menus, dialog, toasts, tooltips, shortcuts, undo, gestures and zoom buttons. It leaves out these parts:

- The frame of extra/zoomable pans at every drag, and here a drag also draws and steers, on a plan that has no edges.
- extra/panes puts panes in a row, and here the two pictures swap places in one grid, which is rearranged for a phone.
- extra/data_table is for rows to sort and filter, and the list of rooms is a few forms that fold.
