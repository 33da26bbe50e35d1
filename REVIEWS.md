# Reviews

## 2027-01-08, of d3242f4

**Tried,** on the built page in Chromium:

- About 60 odd lengths, and leaving a field by a click on the plan, another row or the search.
- Two tabs, coming back to a tab that another had changed, links (twice, cut short and with odd names), replacing a home and undoing that, stopping a search again and again, and steering by hand.
- The examples with each typical sofa, and some 30 other homes: cellar, porch and turning stairs, 20 m rooms, rooms within rooms, and up to 20 rooms.
- About 6,000 random clicks, drags and entries. None panicked, or left a route showing beside refused text.

I also searched 600 new random homes in a test that isn't committed. All 339 routes passed the tests' plain model. No proved rule was seen to fail, and no saved work was lost.

Below, a room is given as left, top, width × depth. The sofa is the Three-seater unless it says otherwise.

### Bugs

**1. An obstacle's typed size goes into the wall behind it, and the page says "It fits." past what's left.**

- *Input:* on the first page, in Home, drag out an obstacle against the Hall's bottom wall, from (400, 420) to (440, 430). Type a cupboard's sizes: Height `200` and "Top to bottom" `60`. Press "Find a way in".
- *Right answer:* "No route was found.", or a warning that the obstacle is in the wall. The cupboard leaves 48 cm of the 108 cm hall. The same steps against the top wall, from (400, 322) to (440, 332), do give "No route was found."
- *What it did:* "It fits." The obstacle grew through the wall and out of the house, and only 10 of its 60 cm stood in the hall. The plan does draw it there, but nothing warns her, and the list says "40 × 60". Drawing a thing and then typing its size is what README.md tells her to do.

**2. Round a bend, the written directions lead through a wall.**

- *Input:* five rooms that touch, in a U with no doors: Porch 0, 0, 300 × 250; Hall 300, 100, 400 × 150; Bend 700, 100, 250 × 312; Passage 300, 262, 400 × 150; and Den 0, 262, 300 × 250. Search from Porch to Den.
- *Right answer:* directions that follow the replay: right along Hall, round Bend, and left along Passage, some 15 m in all. SPEC.md says that a route shown never passes through a wall.
- *What it did:* "The way in" has one line, "Slide it 262 cm toward the bottom, flat." That's straight through the wall between Porch and Den. It's also the replay's caption while the sofa goes right and left. The replay and the verdict are right.
- One bend is enough. With Hall 0, 0, 800 × 150; Passage 550, 150, 250 × 500; and Den 500, 650, 350 × 300, it says only "Slide it 775 cm toward the bottom, flat.", though the sofa has to go along the hall first.

### For the owner to decide

README.md names each of these gaps. I tried them, and they could mislead her.

1. **Should the page say that rounding is "on the safe side"?** It isn't always.
   - *The arms.* Take two rooms of 300 × 300, 300 high, with a 12 cm wall and a doorway of 61 × 203 with no door, 100 from the top. A 180 × 92 × 84 sofa (74 without legs, arms 58, back 22) gets "No route was found." Type `84.01` for "Height with legs", and it's "It fits.", with the legs off and 0.9 cm to spare. The arms were checked at 47 cm, and she measured 47.99.
   - *A door's swing.* A door of `90.9` that opens across a hall of `90.1` can't open all the way, so it should count as shut. Both became 90, and the answer was "No door comes off". With a door of 91, it says to take it off.
2. **Should the search give up on 15 rooms?** Take five rooms across by three down, each 350 × 350, with 12 cm walls. Put 80 cm doors between all that are side by side, and between the rows in the first, third and fifth columns, each 100 along its wall. From the top left to the bottom right, it's "No route was found." after about 30 seconds. With "Stand it on end" unticked, it's "It fits." So allowing more loses the route, and nothing suggests allowing less. Twelve such rooms work.
3. **Should she be told to take off a door that she could just close?** An 80 cm closet door opens into a 110 cm hall, and the sofa only passes by. The answer is "Take off Closet door", or "No route was found." if doors have to stay on.

## 2027-01-08, a second review, of d1399e1

The code is the same as above, so those findings stand. I looked where that review didn't.

**Tried,** on the built page in Chromium:

- Typing one room's size in each example but the two empty rooms, and seeing what happens to the *other* rooms, doorways and obstacles.
- 61 random homes, some with stairs or a doorstep. Each was searched as drawn, mirrored, and with a smaller sofa. Mirroring never changed a verdict, and the smaller sofa lost its route once (bug 4).
- About 100 searches on stairs, up and down, with the sofa 2 cm shorter each time.
- A phone's screen with simulated touch, keys pressed behind a dialog, full storage, a saved plan that's cut short, links with impossible numbers, and replaying 3,000 moves by hand. Nothing panicked. Full storage gets a warning, and a saved plan that's cut short gives the first example.

No proved rule was seen to fail. In bugs 1 to 3 the plan does draw the changed home, and the verdict is for that home, but nothing tells her that it changed.

### Bugs

**1. Typing the living room's size moves the front door into it, and the page says "It fits."**

- *Input:* on the first page, choose the Chesterfield. The search says "No route was found." In Home, type `450` for the Living room's "Top to bottom", and search again.
- *Right answer:* "No route was found.", or a warning. Front door still leads to the 108 cm Hall, and she changed neither. With the larger room and the door still in the Hall, the search finds no route.
- *What it did:* "It fits.", with the legs on and 5.0 cm to spare. The Hall moved down and the Landing didn't, so Front door now opens straight into the Living room, and the route skips the Hall and its 76 cm door. It's the same at 422 and at `15 ft`. At 320, 350 and 421, it does say that Front door "doesn't have a room on both sides".

**2. An obstacle in a doorway is left behind when the doorway moves, and the page says "It fits."**

- *Input:* in "Cottage with low ceilings", choose the Loveseat. Drag out an obstacle inside Stable door's thick wall, from (295, 72) to (325, 92), and type `185` for its Height. It takes 20 cm of the doorway, and the search says "No route was found." Type `400` for the Garden's "Left to right", and search again.
- *Right answer:* "No route was found." A larger garden doesn't widen the doorway.
- *What it did:* "It fits." The doorway moved 110 cm, and the obstacle stayed, out in the Garden.

**3. Typing a side room's size pulls the stairs into the hall.**

- *Input:* in "House with stairs", choose the Hall and add a room "Below". Type `180` for the new room's "Left to right". Choose Room 6 door, press "Slide it to where it fits", and search.
- *Right answer:* "It fits.", as it does with that room at 180 and the stairs where they were. The sofa never enters the room.
- *What it did:* "No route was found." Stairs, Landing and Bedroom moved 180 cm to the left, so the stairs cover half of the Hall, which is still listed as 360 × 120. At `250` they cover 110 cm, and there's no message of any kind.

**4. On ordinary stairs down, a 200 cm sofa has no route, though 199 and 201 both fit.**

- *Input:* Hall 0, 0, 300 × 120, at level 0. Stairs 300, 0, 250 × 120, 230 high, going up to the left in 10 steps of 17. Landing 550, 0, 125 × 120, and Den 375, 132, 320 × 300. The last three are at level -170, and the other ceilings are 240. Landing's bottom wall has a doorway of 100 × 203 with no door, 15 from its left. Set the Three-seater's Length to `200`, and search from Hall to Den.
- *Right answer:* "It fits." At 201 it does, with the legs on and 5.9 cm to spare, and so does every other even length from 152 to 226. README.md says that the search can miss a route, but this is no tight fit or large plan, and 200 is a common length.
- *What it did:* "No route was found.", within 2 seconds. It's the same with the hall, stairs and landing 110 or 130 wide, a landing 160 long, or a sofa 85 deep. With a rise of 18 it fits.

### For the owner to decide

1. **Should a smaller size wall off a room without a word?** README.md allows it, as "Not proved: that all else stays as it was". In "House with stairs", type `119` for the Landing's "Top to bottom", in place of 120. That leaves a wall 1 cm thick across the way into the Bedroom, and "It fits." becomes "No route was found." The wall is hidden under the Landing's outline while that's selected. With the two rooms still joined, even a landing of 110 fits.
