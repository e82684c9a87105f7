# Inside a Night Balloon

A tethered hot-air balloon at a night festival, drawn in the browser by WebGPU. Warm air glows, so you can watch each burn rise, pool under the crown and creep into the lobes, some seconds before the balloon answers. Ears and tails that stay cold droop.

- **Fly.** Hold the sky, or Space, to burn. The flame leans toward the pointer, or with ← and →. A and D open the vents on each side, and ↓ opens them all. Keys, buttons and fingers can all be held at once. To raise a low side, open the vent on the other. Keep the basket level between the two rows of lights for six seconds, and they move on, to a salute of fireworks. The festival's pilot flies until you take over.
- **Draw.** Press Draw, or E, to add cloth, inner walls, vents and dye, or to cut. A closed outline fills itself in, even if it strays off the paper. With no pointer, Tab to the paper, move the pen with the arrows (Shift goes faster), and press Enter to put it down or lift it. Mirror copies the left half onto the right. The air keeps moving while you work. Balloons has six to start from.
- **Keep.** Press Keep at the drawing table, or open Hangar from Balloons, to keep the present drawing under a name. The hangar holds 24, the latest kept first, each with its best flight. Each can be flown, renamed, deleted, or sent as a link that holds the drawing and its name. The three latest glow on the far shore.

```
stet run     # serves it at http://127.0.0.1:8080
stet test
stet prove
```

## The rules

The envelope is a grid of cells of equal volume, and each holds a whole number of milligrams of air. A warm cell is simply one that holds less. Floating-point currents propose how much should move, and a small proved ledger moves it.

These are proved:

- The air inside equals what was there, plus what entered, minus what left, and no cell holds less than nothing. A move between two cells changes neither count (air.stet).
- The ledger's four figures, in whole kilograms, add up exactly. The air inside is within 1.5 kg of what the cells hold, and the others within half a kilogram (readings.stet). That each is shown in its own row is only tested.
- After a launch and after any redrawing, the cells that hold air are just the hollow ones that are sewn to the collar, and all those that are open to the mouth are found. A launch begins a new ledger, and nothing else does. A redrawing enters just the air of its new cells, which is cold unless the crew are told to warm it, lets out just the air of those that it loses, and changes no other cell's. Between cells that are open to the mouth, it leaves the currents as they were (flood.stet, envelope.stet, interior.stet, and up to world.stet).
- After Mirror, the halves match patch for patch, but for the unseen color of bare paper, and the left half is as it was. If they matched already, nothing in the world changes. Otherwise it's a redrawing like any other, but that each cell it adds to the balloon is on the right and holds exactly as much air as the same place on the left, and the lift counts that air at once (pattern.stet, envelope.stet and world.stet). That it's one step for Undo and counts as a stroke for Your drawing, that the new half glows and stands, and that strokes, Undo and Redo never have their cloth warmed, are only tested.
- In a step, whatever the controls and the currents, air only moves between cells that are side by side and open to the mouth, through the mouth, through a vent whose own cord is pulled, or in at the seams of a sealed pocket (interior.stet). How much goes, and which way through the mouth or a vent, are only tested.
- A sealed pocket is cold at a launch. At each step, each of its warm cells loses its share of its own warmth, rounded up to a milligram. So it gets heavier at every step until it's exactly as cold as the night, and then never changes (interior.stet, and up to world.stet). The share is 3% a second, and 20% more for each side that faces the night. That open air loses the same share, whatever its neck and its vents, is only tested.
- Lift is the sum, over the cells, of the night air that each displaces less its own air, and the turning moments are those terms times each cell's arm. So a cold cell adds nothing to either (lift.stet).
- A balloon's next height and tilt depend on nothing but its motion, how long it has rested on the raft, that lift, those moments and its load, which is the basket and the cloth that's sewn on. So the flame and the cords move it only by way of the air, and redrawing doesn't move it at all (balloon.stet).
- It doesn't start upward unless its lift is more than its load, and a hundredth more or less than the load does move it. It stays between the raft and the end of its tether. Unless the raft is settling it, only the air turns it, and from any tilt it gathers no spin toward the side that its lift overhangs. A load's worth of lift that overhangs by an eighth of a meter does turn it the other way, once any swing has stopped, and up to about 31° (flight.stet). How fast it climbs and turns, and where it settles, are only tested.
- The raft settles a balloon just while it sits there with a lift of less than a quarter of its load. Whatever its air does, it's then exactly level within five seconds, and stays so. The raft only takes away from the tilt and the spin that the air would give, never tips it past level, and turns it by under a quarter of a degree in a step (flight.stet and balloon.stet). That it starts and ends gently is only tested.
- The air, the flight and the score are the same whatever the cloth, the motes and the shaders' clock do, and whether or not the drawing table is open (world.stet).
- A hover takes six seconds on the mark, and each step off it takes one step back. Nobody hovers on the raft, at the end of the tether or more than 2.5° from level, and the band is always over a meter deep. The score only rises by one, as the player finishes a hover (contest.stet). The band's exact edges, its narrowing, and that a hover scores just when the pilot had no part in it, are only tested.
- The Dye tool changes no cell's part, and no tool but Cloth changes anything as it's lifted (workshop.stet). That a dyed balloon flies exactly as it would have is only tested.
- The advice only says to open a vent where there's one that's open to the mouth and higher than it, and only says to draw one on a side that has none (readings.stet). That those are just the vents that let air out, and that the advice names the high side, are only tested.
- The advice says that a balloon isn't lifting just when it has sat on the raft for 30 seconds on end, with the burner lit and no working vent open, whoever is flying. So it never says that of one that's off the raft. A launch starts the count again, and so does a redrawing that changes anything but dye (readings.stet, balloon.stet and world.stet). That no ready-made balloon is told so, even from quite cold, is only tested.
- Taking hold or letting go with one key or pointer changes what no other is holding. The burner is lit just while something holds it, and so for each cord. Taking the buttons away lets go of those that held a button, and no others. Letting go of all the keys changes nothing that a pointer holds (grips.stet). That the page reports each press and release, that it lets go of all the keys when Cmd comes up, and where the flame leans, are only tested.
- In the order that cloth is drawn in, no panel is left out, and every limp one comes in front of every taut one (cloth.stet). That cold cloth goes limp, where it falls, and the picture itself are only tested.
- Any drawing reads back patch for patch from the chart that the hangar and links hold it in, and any name with it from a link. The part after a link's `#` has at most 2,929 characters, and no shorter beginning of it can be read. Nothing that's read has a blocked collar or cloth off the paper (chart.stet, link.stet and pattern.stet).
- Keeping puts the drawing under its name as the latest, and changes no other balloon but the one that it's told to replace. A new name is refused just when there are 24. Renaming changes only that name, and is refused if another has it. Deleting removes only that balloon. None of the three touches one whose drawing has changed since the player saw it, or makes a 25th or a namesake. A balloon starts with a best of 0, unless it replaces one that differs only in dye (hangar.stet). The page only deletes after a yes (app.stet). That it asks before replacing, and which names count as the same, are only tested.
- A flight's count is 0 after a launch, a step on the raft, or a redrawing that changes anything but dye. Otherwise it rises just as the score does, but for a hover that was under way then (world.stet). Recording a count raises just the lower bests of the balloons with the same cloth, walls and vents, and changes nothing else (hangar.stet). That the page records each rise is only tested.
- Keep, Rename, Send and Delete never launch, redraw or mirror the balloon that's flying (gallery.stet).

The proofs about the hangar stop at Hangar's methods. Saving it and reading it back are only tested.

The proofs about the balloon stop at World's methods. That the page steps it 60 times a second with the player's controls, and draws and reads out what it holds, is only tested. Nor do they cover a call that panics: an index, a sum or a `require` that the compiler can't prove safe is checked as the page runs.

These are only tested:

- Hot air rises, pools, pushes cold air out of the mouth, cools through the cloth, and leaves by an open vent. Open air that the heat hasn't reached stays exactly cold, and a side with a cold pocket hangs low.
- No air gets colder than the night or hotter than the flame. That's tried at every step of a minute's burn and of hard leaning, venting and tilting after it, on balloons from the bare collar to the largest, and on random mazes that are redrawn or mirrored in flight.
- No cloth is ever under the water. Cold cloth settles no more than a meter above the collar, in a low heap with its ears and tails lying down, and stands up again when it's heated.
- The pilot makes at least eight hovers in 150 seconds with each ready-made balloon. On each of them, holding open the vent that the advice names raises the low side, on average over a flight.
- The drawing comes back after Undo and Redo, whether of a stroke or of Mirror, a reload, or a look at other balloons. A saved one that's damaged is passed over.
- The hangar outlasts a reload, is the same in a second tab, passes over a damaged entry, and says when it can't save. No key in it works the balloon, and only a stroke or Mirror makes a kept or sent balloon Your drawing. What Send says when the browser refuses to copy isn't tested, since the test browser never refuses.
- The droop, the drawing tools by pointer and by keyboard, and all that the page shows, including the balloon's tilt, the flame's lean, and the lights at the edges of the band.

## Limits

- "It isn't lifting" comes after 30 seconds of unbroken burning on the raft, and foretells nothing. A balloon that would fly after a longer burn is told so too, until it leaves. One that can never fly isn't told while its burner keeps going out or a working vent keeps opening, as when the pilot vents to level it.
- Open vents can choke the flame. When many draw through a narrow neck, the currents are slowed to what the neck can carry, and the flame's heat with them. The cloth cools at its full rate.
- Outside the hangar, only one drawing is saved. The first stroke or Mirror that changes another balloon, in any tab, takes the place of Your drawing. Undo brings the earlier one back, but not after a reload.
- A browser has no lock on its storage. If two tabs change the same kept balloon within a few milliseconds, the later one wins, and two that keep at that same moment could make a 25th or a namesake. All of them are then listed.

## What the brief left open

- Sewing counts as an opening: a new cell's air has entered, and the air of a cell that's cut away or walled over has left. Choosing another balloon, or Clear, begins a new ledger.
- A sealed pocket cools through its cloth as other air does, but has no currents, so each cell cools by itself. Night air seeps in at its seams, which are an opening for that alone. Its glow, lift and firmness fade with its warmth. A vent in a sealed pocket does nothing.
- Cloth adds to the load, but only air tilts the balloon. Drooping is for the eye, and doesn't move a cell's arm. Limp cloth resists only stretching, and a cold lobe hangs from where it's sewn on. The collar always stands, so an unlit balloon drapes from it. Cloth that reaches the lake spreads to each side in a heap about 3 m deep at most, behind the basket and the flame, and takes no weight off the balloon. Redrawing leaves the old cloth hanging as it was.
- The raft takes about four seconds to settle a balloon. It gives no help at all to one that lifts a quarter of its load or more, so a lopsided one that has just landed stays tilted until it cools.
- The pilot and the advice level a balloon by its vents, so the pilot can't level one that has none, and the advice asks for one to be drawn. A vent that's level with the mouth has no height to draw by, so it counts as none. Leaning the flame warms that side at first, but in a round balloon the heat can roll over the crown and lift the other.
- With both arrows held, or two fingers on the sky, the flame leans by the latest. Keys and a finger on the sky stay held at the drawing table, until they're let go. Only the mouse's main button holds anything, and a stroke follows only the pointer that began it. Undo, Redo, Mirror, Clear, another balloon or leaving the table ends the stroke first.
- Letting go of Cmd lets go of every flying key, and of any button that Enter is holding, since a Mac doesn't report a key that comes up under it. It doesn't take over from the pilot. A flying key that's really still down takes hold again if it repeats.
- While the paper has the focus, as it does after any stroke, the arrows move the pen, and only Space, A and D fly the balloon. While the Balloons menu has it, Space and the up and down arrows are the menu's.
- A loop fills only what was open sky, so a hole that was cut stays a hole, even if a loop is drawn in it.
- The collar round the flame can't be cut or walled. Cloth that isn't joined to it doesn't fly.
- The balloons on the far shore are scenery, with no air of their own. The reflection is foreshortened so that it stays in the picture.
- The browser keeps the balloon through a reload, and launches it afresh. It also keeps the latest one that the player drew on, which Balloons lists as Your drawing. Undo goes back 60 steps, and neither its steps nor the score outlast a reload.

## Mirror

- Mirror makes the right half of the paper the mirror image of the left, about the middle of the collar: cloth, walls, vents, holes and dye, loose scraps too. It's one step for Undo, and counts as a stroke does for Your drawing, a reload and the best flight.
- If the halves already match, it does nothing, and Redo keeps its steps. Bare paper matches bare paper, whatever color was once cut from it.
- Each cell that it adds to the balloon gets air just as warm as the same place on the left, even in a sealed pocket. That includes a cell that was a wall, or part of a loose scrap. The ledger goes on, and has that air as entering, at its warm weight. Strokes, Undo and Redo bring their cloth in cold.
- Air that was already there stays as it is, so a cold cell on the right stays cold, even if the left is warm. Cloth on the left that was only joined on by way of the right comes loose, and its air leaves, as after a cut.

## The hangar

- A name has 1 to 30 characters, once the spaces at its ends are dropped. They're counted as Unicode code points, so that a link has a longest size, and a flag counts as two. Names are the same if they differ only in case, or in how an accent was typed.
- Keeping under a name that's taken asks first, and so does deleting. If another tab changes that balloon while the question is up, the yes doesn't count for the changed one. A replaced balloon takes the new spelling and goes first. Renaming doesn't move one, and another's name is refused.
- If the browser won't save, the page says so and the hangar stays as it was. A damaged entry is passed over, takes none of the 24 places, and is left in the browser's storage.
- A best flight is the most hovers that the player has scored in one flight, with the same cloth, walls and vents, loose scraps included. The count goes back to 0 on the raft, at a launch, and at a redrawing that changes anything but dye. A hover that was under way then isn't counted, unless all of it slips away and it's begun afresh. Bests change only as the count rises, so a balloon that's kept in mid-flight has 0 until the next hover, and then the whole count. A replaced one keeps its best only if nothing but its dye has changed.
- A kept balloon, or one from a link, is launched as a ready-made one is, and Undo goes back. It doesn't become Your drawing until a stroke or Mirror changes it, even by way of Undo, Redo or a reload.
- A link has the name and the drawing after its `#`, so they reach no server. Opening one takes that part out of the address, so a reload brings back what's flying. Anything else after a `#` is refused as a link that can't be read. The offer to keep shows while the balloon that's flying is the one that was sent, and after a stroke, Keep still has its name filled in.
- No key that's pressed in the hangar or in a name reaches the balloon or the drawing table, even if it's still down when the hangar closes.

## The code

It's in site/src. Start with world.stet, then balloon.stet and interior.stet for the rules, painter.stet for the picture, and app.stet for the page. The hangar's rules are in hangar.stet, its storage in keeper.stet, and its dialog in gallery.stet.

The page uses Stet's look, icons, menus, dialog, toasts, shortcuts, storage and undo. The flying keys don't use shortcuts, which hears presses but not how long a key is held. Tooltips are left out, since hints and advice stay on the screen, where a finger can't miss them. The offer to keep a sent balloon has a field and mustn't hide the balloon, so it's neither a toast nor a dialog. The hangar is a list of cards in one fixed order, with no columns to sort or filter, so it doesn't use data_table. It doesn't use storage's records either, since it has to know at once whether a save worked. Clear doesn't ask, since Undo brings the drawing back.
