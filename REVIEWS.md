# Reviews

## 2027-01-09, at 28a0f64

I read the code and its claims, and drove the built page in Chromium. I found three bugs.

**Tried, and found right:** on 30 generated plans, the drawn map against a model of my own (one owner for each patch, slope limits, and a choice changing no other grass); 3,000 cluttered lawns with one of a blank site's mowers chosen; 11,000 typed gaps within the range that the page offers; a 9.7 MB picture and a choice through Download, New, Open and a reload; the same file opened twice, and one cut short; Undo back through three pictures; full storage; and keys pressed behind the Replace dialog. I didn't try a phone or another browser.

Places are in feet. Each case starts from the ticket's site: 100 by 60, a trailer at (10, 30), Lawn 1 from (30, 10) to (90, 50), and a blank site's mowers and rates.

### Bugs

**1. A mower is given grass beyond a gate that's too narrow for it.**

- Input: draw fences from (30, 0) to (30, 27) and from (30, 33) to (30, 60). The page reads the gate as 66 inches, and "too wide" for the zero-turn, which has 0 sq ft. The season is 2 h 24 min. Now place a second trailer at (98, 30), behind the fences, where the zero-turn has no room to unload.
- Right: nothing changes. The zero-turn could still reach the lawn only through that gate, which SPEC.md rules out. README.md says that it has "none beyond, even where the front of its deck could poke through".
- Seen: the zero-turn has 6 sq ft, up to 18 inches past the gate, and pointing at (31, 30) names it. The rest of the lawn becomes a trip, and the season is 2 h 51 min. There's no warning.
- It also happens with one trailer. End the second fence at (30, 52 ft 1 in), and add a third from (30, 58 ft 7 in) to (30, 60). That gate is 72 inches, "tight", and the map keeps the zero-turn out of it ("no way in"). Yet it has the same 6 sq ft behind the 66-inch gate, and the season is 2 h 52 min.

**2. A wider mower takes specks of a chosen lawn, which adds a trip to every cut.**

- Input: make the zero-turn 60 inches wide and the walk-behind 48, and choose the walk-behind for Lawn 1. Place a tree at (60, 30), and point the tree tool at (60, 34), (60, 34.5) and (60, 35). Place the second tree at (60, 34.5).
- Right: +16 min at all three, no grass for the zero-turn, no trip, and 1 h 46 min, which is what the page gives if the zero-turn is removed. The ticket gives the lawn to the chosen mower ahead of the others, and on level ground a 48-inch disc fits wherever a 60-inch one does.
- Seen: +16, **+44** and +16 min. The zero-turn has four patches between the trees, where pointing says "Walk-behind (48 in): chosen for this lawn, but no room". There's one trip, the season is 2 h 14 min, and Costs has each tree at +44 min.
- With these widths, the zero-turn got such specks at 19 of 225 places within 7 ft of the first tree. It also happens with 36 and 60, 42 and 48, 48 and 54, 52 and 60, 54 and 60, and 60 and 72. I never saw it with a blank site's 21, 36 and 72.

**3. A typed gap is refused for a reason that isn't true.** This one is small.

- Input: draw a building from (40, 10) to (80, 20), and a fence from (50, 23) to (70, 24). Select the building and then the fence, and type 60 for the gap, which is 33.
- Right: the gap is set, or the message gives the real reason. README.md refuses a gap if the thing would leave the site or run into the first, and the fence has 36 ft of open site below it.
- Seen: "Enter from 1 to 45 inches, which is as far as Fence 1 can go on the site."

### For the owner to decide

I saw each of these. None breaks a written rule, but each could mislead or hold up the foreman.

- **A choice can do nothing, and the field doesn't say so.** Choose the walk-behind for Lawn 1, give it a slope limit of 10°, and draw a 12° bank from (20, 0) to (28, 60). The zero-turn has the lawn, though it may have been passed over to spare the turf. Only the map, the jobs and pointing show that.
- **A bank under a later lawn looks as if it's on top.** Its hatching shows, a click selects it, and its Cut with says Walk-behind. But the lawn's Widest decides, and pointing doesn't mention the bank's choice.
- **A path can't cross a steep bank.** Draw a 30° bank from (20, 0) to (28, 60), and 12 ft of paving across it. The paving is as steep as the bank, so all the grass is cut by hand: 23 h 03 min. A ramp needs the bank drawn in two pieces.
- **Should a speck of grass make a mower the widest at work?** One patch is enough to turn the next mower's whole lawn into a trip. That's nearly all the time that bugs 1 and 2 add.
- **Costs is slow on a large site,** and starts again after each edit. With three mowers it took 3 s for 100 trees on 400 by 300 ft, 15 s for 200 trees on 600 by 600, and 62 s for 400 trees and 60 other things on 1,000 by 1,000.
- **A selection can pass to another thing.** Select Lawn 1. In a second tab, delete it and draw a building. The first tab now has the building selected.

## 2027-01-09, second review, at 54991a2

I looked where the first review didn't: a phone, the keys alone, joining, edges, odd pictures and long runs of Undo. I drove the built page in Chromium, and the phone is its touch emulation at 390 by 800. I found three bugs, all in working the map, and none in who cuts what or in the sums. The code hasn't changed, so the three above still stand.

**Tried, and found right:** 6,600 random clicks, drags, keys and entries, with each run then undone, redone and reloaded; 1,500 plantings joined up to four times over on the largest site, against their perimeters; one site turned to five angles, whose season moved by a minute at most; a pinch halfway through an outline; a button pressed with an entry half typed; pictures of 1 by 1 and 18,000 by 10,800 pixels, and one cut short; odd site names through Download; a saved plan cut short; 20 quick edits with Costs open; and the largest site with 400 trees and six mowers, where an edit takes 2 s. I didn't try a real phone or another browser.

Places are in feet, and each case starts from the ticket's site, as above.

### Bugs

**1. Dragging a sign a second time stretches it.**

- Input: on a phone, place a sign at (60, 30), and go back to Select. Drag it by its middle to (70, 30), which moves it and selects it. The page says "Drag it to move it." Drag it by its middle again, to (50, 42).
- Right: it moves, is still 6 ft long, and the season is still 50 min. That's what a mouse does on this site, and trying a sign in several places is what SPEC.md is for.
- Seen: one end stays at (73, 30), the sign is 25 ft 11 in long, and the season is 1 h 13 min. To move it, he has to let go of it first, or zoom in.
- A mouse does the same once the site is 300 by 200, in a window of 1,400 by 900. On a phone it also happens to the sample's Entrance sign after one tap, and the sample's Front bed gains a corner when it's dragged by its middle.

**2. A phone doesn't show that the chosen mower was passed over.**

- Input: draw a bank from (40, 20) to (60, 40), make it 24°, and choose the walk-behind for it. On a phone, hold a finger at (50, 30).
- Right: "Walk-behind (36 in): chosen for this lawn, but too steep" can be read. README.md says that pointing there gives the reason, and the ticket asks for a phone.
- Seen: "Push mower (21 in)" and "Zero-turn (72 in): too steep", which look like the whole answer. The walk-behind's words are all past the right edge of the screen. A second finger doesn't scroll the strip, and lifting the first puts the legend back.
- A laptop can lose the reason too. At 1,280 by 720, with a 30° bank and the push mower chosen, the closing "too steep" is cut off.

**3. The keys can't select a lawn that lies inside a bank.** This one is small.

- Input: draw a 10° bank from (40, 15) to (70, 45), and then a lawn from (50, 30) to (60, 40). Choose the push mower for the lawn, and press Escape. Now select the lawn again without a mouse, to change that choice.
- Right: there's a way to. That lawn is on top and decides who cuts it, and the ticket says that a choice works without a mouse.
- Seen: Space and Shift+Space, inside the lawn and along its edges, select only the bank, however often they're pressed. A mouse can drag a box round the lawn, but the keys have no box.

### For the owner to decide

I saw each of these. None breaks a written rule.

- **Holding an arrow key can use up Undo.** It keeps 200 steps, which nothing mentions, and each 6-inch nudge is one. Delete a tree, and move the picture 105 ft with the arrows. The tree can't be brought back, and the picture goes back only 100 ft.
- **An edit in a second tab ends Undo in the first.** Replace a plan, and the page says "Undo brings back the plan that you had." Plant a tree in the other tab, and neither can bring it back.
- **A typed gap can send a thing far away, without a word.** Draw a building through (30, 10), (90, 10), (90, 15), (35, 15), (35, 50) and (30, 50), and a tree at (38.5, 19.5), 33 inches from it. Typing 45 moves the tree 1 ft. Typing 48 moves it 52 ft, past the end of the other wall.
- **"Clears" ignores what stands in the gap.** Draw fences from (30, 0) to (30, 26) and from (30, 34) to (30, 60), and a post at (30, 30). With the fences selected, the zero-turn "clears" their 90 inches, though the map rightly gives it nothing.
- **Choosing the same picture again drops its scale.** One that was scaled to 150 by 90 ft goes back to 100 by 60, with no message. Undo restores it.
- **A narrow, slanted lawn reads large.** A verge of 100 by 3 ft is 300 sq ft when it's square to the site, and 341 at 30°, since it has each patch that it touches.
