# Reviews

## 2027-01-09, at c62abc6

Three bugs. The first two lose a drawing. Each was seen in the built page, in Chromium.

### Bugs, worst first

**1. Undo in an older tab overwrites a newer Your drawing, with no stroke and no warning.**
- Input: in tab A, press Draw, choose the Whale and press Mirror (load 282 kg). In tab B, choose the Fox and press Mirror (236 kg), and close B. Back in A, choose the Heart and press Undo. Then choose Your drawing. It's the same with strokes in place of Mirror, and with Ctrl+Z in flight.
- Right answer: the mirrored Fox. README says that Your drawing is "the latest one that the player drew on", and that it's a stroke or Mirror that takes its place. Tab A only looked at a balloon and went back.
- What it did: Your drawing is the older, mirrored Whale. The Fox is gone from the browser's storage, and Redo only brings the Heart.

**2. Undo doesn't bring Your drawing back, unless it has flown in this tab since the page loaded.**
- Input: open tab A and press Draw. In tab B, choose the Fox and press Mirror, and close B. In A, choose the Whale, press Mirror, and press Undo until it's disabled. Then choose Your drawing.
- Or in one tab: mirror the Fox, choose the Whale, and reload, as on a later visit. Press Draw, Mirror and Undo, and choose Your drawing.
- Right answer: the mirrored Fox (236 kg). README says that a stroke or Mirror "in any tab" takes the place of Your drawing, and that "Undo brings the earlier one back, but not after a reload". The first input has no reload. In the second, the Fox outlasted the reload, and none comes between the Mirror and its Undo, though README could be read as excusing that one.
- What it did: Your drawing is the mirrored Whale (282 kg), which had just been undone. The Fox is lost for good.

**3. An outline that strays off the paper isn't filled if a later stroke closes it.**
- Input: press Clear. With Cloth, draw from the collar up the left, along above the paper's top edge, and halfway down the right. Lift the pen, and draw from there back to the collar. In cells, that's (26, 39), (12, 20), (20, −1), (36, −1), (44, 20), and then (44, 20), (30, 39).
- Right answer: a filled balloon of 270 kg. README says "A closed outline fills itself in, even if it strays off the paper". The same outline gives 270 kg in one stroke, or with the two strokes in the other order, and two strokes that stay on the paper fill too.
- What it did: two thin horns of 126 kg, with nothing between them.

### For the owner to decide

README allows each of these, but they could hurt a player.

- **Should one Undo of a stray stroke give Your drawing back?** With a drawing of your own, choose the Whale, press Mirror and then Undo. All looks as it did, but Your drawing is now the mirrored Whale. Only a second Undo restores yours, and a reload before that loses it. Nothing warns of this.
- **Should an outline that Mirror closes fill in?** Clear, draw half an outline from the collar to the top middle, and press Mirror. That gives a hollow ring of 136 kg, under the hint "Close a loop and it fills in". Tracing the whole ring again doesn't fill it either, since its middle now counts as a hole. Filling it at Mirror would change the left half, which the ticket forbids.
- **Should "It isn't lifting" show while the pilot vents?** A lopsided balloon that can't fly, with a working vent on its high side, sat on the raft for four minutes under the pilot and was never told. Holding Burn gets the message in 30 seconds.

### Also tried, and found sound

- Thirty flights of two minutes with random controls, strokes and Mirror, on the largest balloon, a serpentine, a sieve, a one-cell neck, a maze and the ready-made ones. There was no panic, no air colder than the night or hotter than the flame, and no cloth that flew apart.
- In the page, a minute's burn on the largest, a very lopsided and two narrow-necked balloons. The ledger added up, the tether held, and "It isn't lifting" came where it should.
- Links that are malformed, run on, in capitals, opened twice or named with markup or control characters, and Back after one. A full hangar, a 25th, and a link opened in another browser.
- The keys after a focused button is disabled or removed, and in the Replace question. A mouse that's let go after the hangar opens. Pictures at desktop and phone sizes.

Not tried: a real GPU, a real phone, or any browser but Chromium.

## 2027-01-09, again, at 23c6a2b

The code hasn't changed since the review above, so its bugs still stand. Here are three more, each seen in the built page, in Chromium.

### Bugs, worst first

**1. A double click on Fly draws on the balloon, and that takes the place of Your drawing.**
- Input: press Draw, choose the Whale, and keep it as "Moby". Choose the Fox and press Mirror, so that it's Your drawing (236 kg). Press Keep, and double-click Moby's Fly, with 120 ms between the clicks, in a window of 1280 × 800. Reload, and choose Your drawing.
- At 390 × 800, a double tap on Fly does the same, and so does one on Whale, Octopus or Heart in the Balloons menu.
- Right answer: Moby flies as it was kept (265 kg), and Your drawing is still the Fox, as after a single click. README says that a kept balloon "doesn't become Your drawing until a stroke or Mirror changes it", and the player only pressed a button.
- What it did: Moby flew with a gold lump on its chin (268 kg), and that became Your drawing, with no warning. Two Undos bring the Fox back, but after the reload it's lost. In flight, the same double click takes over from the pilot, and leaves the burner out.

**2. A wide, low balloon whose halves match exactly hangs to the right, too far to hover.**
- Input: press Clear. With Cloth, draw through the cells (28, 40), (4, 40), (4, 35), (28, 35) and back to (28, 40). Press Mirror, which gives a load of 152 kg, and let the pilot fly it for two minutes. It has no vents, and the flame never leans.
- Right answer: level, or near enough to hover. Nothing in the drawing or the controls favors a side, and the ticket asks for Mirror because a balloon "that's a little lopsided may never hang level".
- What it did: it hung 4.3° right after 20 seconds and 5.0° after two minutes, where a hover allows 2.5°. The advice was "The right side is low. Draw a vent high on the left." With 44 in place of 40, it hangs about 6° right.
- It isn't a chance swirl. In a test, the same shape was tipped 5° left by leaning the flame, and with the flame straight it came back through level to 4.7° right. Taller boxes hang 1° to 2° off, some of them to the left. The ready-made balloons, mirrored, stay within about 1°. A vent on each side lets the pilot make up for it.

**3. On a phone that's held sideways, the drawing table's bar covers the collar.**
- Input: in a touch window of 667 × 331, press Draw and Clear. Then draw a loop from the collar, as the hint says.
- Right answer: the collar is in sight and can be drawn from. After Clear it's all that there is of the balloon, and cloth that isn't joined to it doesn't fly.
- What it did: the bar takes two rows, and lies over the whole collar and the basket, so the paper looks empty. A stroke that starts on the collar lands on the bar and draws nothing, though one that starts just above the bar does join on. The bar covers the paper from row 37 down at 740 × 304 and 800 × 304, and from row 40 at 640 × 360 and 780 × 360. The collar is rows 39 to 45. It's clear at 844 × 340, and upright.

### For the owner to decide

- **Should a reload bring back this tab's balloon?** Open one link in tab A and another in tab B, and reload A. It now flies B's balloon, and its own is gone from the address too, so the player has to find the link again. README says both that "a reload brings back what's flying" and that only one drawing is saved.
- **Should "This page couldn't read the link" go when a good link is opened?** Open one that's cut short, and then the whole one in the same tab. The balloon arrives, but the message stays until it's closed. At 390 × 700 it covers the offer's name and its Keep button.

### Also tried, and found sound

- Three-minute flights of some 50 balloons whose halves match: boxes, ovals, two chambers and the ready-made ones. Bug 2 is all that they showed.
- Memory over 480 frames of dyeing, which stayed level. A GPU that's lost in flight, and windows from 1 × 1 to 2000 × 40.
- A browser that blocks all storage, and one that refuses the clipboard. The page says so each time, and goes on.
- Escape in Rename and in the Delete question, keys in the Replace question that a sent balloon's offer asks, and a press on the paper to close the Balloons menu.

Not tried: a real GPU, a real phone, or any browser but Chromium.
