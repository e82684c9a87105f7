# Reviews

## 2027-01-09, at c62abc6

Three bugs. The first two lose a drawing. Each was seen in the built page, in Chromium.

### Bugs, worst first

**1. Undo in an older tab overwrites a newer Your drawing, with no stroke and no warning.**
- Input: in tab A, press Draw, choose the Whale and press Mirror (load 282 kg). In tab B, choose the Fox and press Mirror (236 kg), and close B. Back in A, choose the Heart and press Undo. Then choose Your drawing. It's the same with strokes in place of Mirror, and with Ctrl+Z in flight.
- Right answer: the mirrored Fox. README says that Your drawing is "the latest one that the player drew on", and that it's a stroke or Mirror that takes its place. Tab A only looked at a balloon and went back.
- What it did: Your drawing is the older, mirrored Whale. The Fox is gone from the browser's storage, and Redo only brings the Heart.

**2. Undo doesn't bring Your drawing back, unless it has flown in this tab since the page loaded.**
- Input: open tab A and press Draw. In tab B, choose the Fox and press Mirror, and close B. In A, choose the Whale, press Mirror, and press Undo until it's disabled. Then choose Your drawing.
- Or in one tab: mirror the Fox, choose the Whale, and reload, as on a later visit. Press Draw, Mirror and Undo, and choose Your drawing.
- Right answer: the mirrored Fox (236 kg). README says that a stroke or Mirror "in any tab" takes the place of Your drawing, and that "Undo brings the earlier one back, but not after a reload". The first input has no reload. In the second, the Fox outlasted the reload, and none comes between the Mirror and its Undo, though README could be read as excusing that one.
- What it did: Your drawing is the mirrored Whale (282 kg), which had just been undone. The Fox is lost for good.

**3. An outline that strays off the paper isn't filled if a later stroke closes it.**
- Input: press Clear. With Cloth, draw from the collar up the left, along above the paper's top edge, and halfway down the right. Lift the pen, and draw from there back to the collar. In cells, that's (26, 39), (12, 20), (20, −1), (36, −1), (44, 20), and then (44, 20), (30, 39).
- Right answer: a filled balloon of 270 kg. README says "A closed outline fills itself in, even if it strays off the paper". The same outline gives 270 kg in one stroke, or with the two strokes in the other order, and two strokes that stay on the paper fill too.
- What it did: two thin horns of 126 kg, with nothing between them.

### For the owner to decide

README allows each of these, but they could hurt a player.

- **Should one Undo of a stray stroke give Your drawing back?** With a drawing of your own, choose the Whale, press Mirror and then Undo. All looks as it did, but Your drawing is now the mirrored Whale. Only a second Undo restores yours, and a reload before that loses it. Nothing warns of this.
- **Should an outline that Mirror closes fill in?** Clear, draw half an outline from the collar to the top middle, and press Mirror. That gives a hollow ring of 136 kg, under the hint "Close a loop and it fills in". Tracing the whole ring again doesn't fill it either, since its middle now counts as a hole. Filling it at Mirror would change the left half, which the ticket forbids.
- **Should "It isn't lifting" show while the pilot vents?** A lopsided balloon that can't fly, with a working vent on its high side, sat on the raft for four minutes under the pilot and was never told. Holding Burn gets the message in 30 seconds.

### Also tried, and found sound

- Thirty flights of two minutes with random controls, strokes and Mirror, on the largest balloon, a serpentine, a sieve, a one-cell neck, a maze and the ready-made ones. There was no panic, no air colder than the night or hotter than the flame, and no cloth that flew apart.
- In the page, a minute's burn on the largest, a very lopsided and two narrow-necked balloons. The ledger added up, the tether held, and "It isn't lifting" came where it should.
- Links that are malformed, run on, in capitals, opened twice or named with markup or control characters, and Back after one. A full hangar, a 25th, and a link opened in another browser.
- The keys after a focused button is disabled or removed, and in the Replace question. A mouse that's let go after the hangar opens. Pictures at desktop and phone sizes.

Not tried: a real GPU, a real phone, or any browser but Chromium.
