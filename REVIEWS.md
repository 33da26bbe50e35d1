# Reviews

## 2027-01-08, of d3242f4

**Tried,** on the built page in Chromium:

- About 60 odd lengths, and leaving a field by a click on the plan, another row or the search.
- Two tabs, coming back to a tab that another had changed, links (twice, cut short and with odd names), replacing a home and undoing that, stopping a search again and again, and steering by hand.
- The examples with each typical sofa, and some 30 other homes: cellar, porch and turning stairs, 20 m rooms, rooms within rooms, and up to 20 rooms.
- About 6,000 random clicks, drags and entries. None panicked, or left a route showing beside refused text.

I also searched 600 new random homes in a test that isn't committed. All 339 routes passed the tests' plain model. No proved rule was seen to fail, and no saved work was lost.

Below, a room is given as left, top, width × depth. The sofa is the Three-seater unless it says otherwise.

### Bugs

**1. An obstacle's typed size goes into the wall behind it, and the page says "It fits." past what's left.**

- *Input:* on the first page, in Home, drag out an obstacle against the Hall's bottom wall, from (400, 420) to (440, 430). Type a cupboard's sizes: Height `200` and "Top to bottom" `60`. Press "Find a way in".
- *Right answer:* "No route was found.", or a warning that the obstacle is in the wall. The cupboard leaves 48 cm of the 108 cm hall. The same steps against the top wall, from (400, 322) to (440, 332), do give "No route was found."
- *What it did:* "It fits." The obstacle grew through the wall and out of the house, and only 10 of its 60 cm stood in the hall. The plan does draw it there, but nothing warns her, and the list says "40 × 60". Drawing a thing and then typing its size is what README.md tells her to do.

**2. Round a bend, the written directions lead through a wall.**

- *Input:* five rooms that touch, in a U with no doors: Porch 0, 0, 300 × 250; Hall 300, 100, 400 × 150; Bend 700, 100, 250 × 312; Passage 300, 262, 400 × 150; and Den 0, 262, 300 × 250. Search from Porch to Den.
- *Right answer:* directions that follow the replay: right along Hall, round Bend, and left along Passage, some 15 m in all. SPEC.md says that a route shown never passes through a wall.
- *What it did:* "The way in" has one line, "Slide it 262 cm toward the bottom, flat." That's straight through the wall between Porch and Den. It's also the replay's caption while the sofa goes right and left. The replay and the verdict are right.
- One bend is enough. With Hall 0, 0, 800 × 150; Passage 550, 150, 250 × 500; and Den 500, 650, 350 × 300, it says only "Slide it 775 cm toward the bottom, flat.", though the sofa has to go along the hall first.

### For the owner to decide

README.md names each of these gaps. I tried them, and they could mislead her.

1. **Should the page say that rounding is "on the safe side"?** It isn't always.
   - *The arms.* Take two rooms of 300 × 300, 300 high, with a 12 cm wall and a doorway of 61 × 203 with no door, 100 from the top. A 180 × 92 × 84 sofa (74 without legs, arms 58, back 22) gets "No route was found." Type `84.01` for "Height with legs", and it's "It fits.", with the legs off and 0.9 cm to spare. The arms were checked at 47 cm, and she measured 47.99.
   - *A door's swing.* A door of `90.9` that opens across a hall of `90.1` can't open all the way, so it should count as shut. Both became 90, and the answer was "No door comes off". With a door of 91, it says to take it off.
2. **Should the search give up on 15 rooms?** Take five rooms across by three down, each 350 × 350, with 12 cm walls. Put 80 cm doors between all that are side by side, and between the rows in the first, third and fifth columns, each 100 along its wall. From the top left to the bottom right, it's "No route was found." after about 30 seconds. With "Stand it on end" unticked, it's "It fits." So allowing more loses the route, and nothing suggests allowing less. Twelve such rooms work.
3. **Should she be told to take off a door that she could just close?** An 80 cm closet door opens into a 110 cm hall, and the sofa only passes by. The answer is "Take off Closet door", or "No route was found." if doors have to stay on.
