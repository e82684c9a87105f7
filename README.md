# Inside a Night Balloon

A tethered hot-air balloon at a night festival, drawn in the browser by WebGPU. Warm air glows, so you can watch each burn rise, pool under the crown and creep into the lobes, some seconds before the balloon answers. Ears and tails that stay cold droop.

- **Fly.** Hold the sky, or Space, to burn. The flame leans toward the pointer, or with ← and →. A and D open the vents on each side, and ↓ opens them all. Keys, buttons and fingers can all be held at once. To raise a low side, open the vent on the other. Keep the basket level between the two rows of lights for six seconds, and they move on, to a salute of fireworks. The festival's pilot flies until you take over.
- **Draw.** Press Draw, or E, to add cloth, inner walls, vents and dye, or to cut. A closed outline fills itself in, even if the stroke that closes it strays off the paper. With no pointer, Tab to the paper, move the pen with the arrows (Shift goes faster), and press Enter to put it down or lift it. Mirror copies the left half onto the right. The air keeps moving while you work. Balloons has six to start from.
- **Keep.** Press Keep at the drawing table, or open Hangar from Balloons, to keep the present drawing under a name. The hangar holds 24, the latest kept first, each with its best flight. Each can be flown, renamed, deleted, or sent as a link that holds the drawing and its name. The three latest glow on the far shore.

```
stet run     # serves it at http://127.0.0.1:8080
stet test
stet prove
```

## The rules

The envelope is a grid of cells of equal volume, and each holds a whole number of milligrams of air. A warm cell is simply one that holds less. Floating-point currents propose how much should move, and a small proved ledger moves it.

### What's proved

The proofs share three limits:

- They're about the rules, and say little of the page around them. That the page steps the balloon 60 times a second, passes on each press and release, shows the right figures and picture, and saves and sends what it should, is only tested.
- Heights and tilts are proved in the flight's own units. Turning those into the meters and degrees that are shown, and that a hover is judged by, is only tested.
- They say nothing of a call that panics. An index, a sum or a `require` that the compiler can't prove safe is checked as the page runs.

A *launch* puts a fresh balloon on the raft, as Balloons and Clear do. A *redrawing* changes the one that's flying, as a stroke, Mirror, Undo and Redo do. The *collar* is the sleeve round the flame, and the *mouth* is its open end. The *load* is the basket and the cloth that's sewn on. A *working vent* is one that's open to the mouth and higher than it.

**The air** (air.stet, flood.stet, envelope.stet, interior.stet, readings.stet)

- The air inside equals what was there, plus what entered, minus what left, and no cell holds less than nothing. A move between cells counts as neither entering nor leaving. Only a launch begins a new ledger.
- The ledger's four figures, in whole kilograms, add up exactly. The air inside is within 1.5 kg of the truth, and the others within half a kilogram.
- The cells that hold air are just the cloth and vents that are joined to the collar. A cell counts as open to the mouth just when air has a way there.
- In flight, air only moves between neighboring cells that are open to the mouth, through the mouth, through a vent whose own cord is pulled, or in at the seams of a sealed pocket. How much goes, and which way through the mouth or a vent, are only tested.
- A sealed pocket is cold at a launch, and no step or redrawing ever adds to the lift of any of its cells. A warm one gets heavier at every step, until it's exactly as cold as the night. Each of its cells loses 3% of its warmth a second, plus 20% for each side that faces the night. That open air cools at the same rate is only tested.

**Drawing** (pattern.stet, workshop.stet, interior.stet, world.stet, sketchbook.stet, app.stet)

- In a redrawing, the air of new cells enters, and the air of lost cells leaves. No other cell's air changes, nor any current between cells that are open to the mouth. The balloon doesn't move.
- New cells are cold, unless the crew warm them, as they do for Mirror. That they never do for a stroke, Undo or Redo is only tested.
- After Mirror, the halves match patch for patch, but for the unseen color of bare paper, and the left half is as it was. If they matched already, nothing changes.
- Each cell that Mirror adds is on the right. If it's open to the mouth afterwards, it's exactly as warm as the same place on the left, and lifts at once. Any other is exactly cold. That the new half glows and stands, and that Mirror counts as one stroke for Undo and Your drawing, are only tested.
- Only the end of a stroke, or Mirror, asks for a balloon to be saved as Your drawing. Taking that back puts Your drawing just as it was, and doing it again brings the new one. Neither replaces any drawing but the very one that it expects. That Undo and Redo do those for their own step alone, and that no other saving changes Your drawing, are only tested, with two tabs at random.
- Dye changes only color, and no tool but Cloth changes anything as it's lifted. That a dyed balloon flies exactly as it would have is only tested.

**Flying** (lift.stet, flight.stet, balloon.stet, world.stet, grips.stet, cloth.stet)

- Each cell lifts by the weight of the night air that it displaces, less its own air. It turns the balloon by that lift times its leverage about the basket. So a cold cell does neither.
- A balloon's next height and tilt depend only on that lift and turning, its load, its motion, and how long it has rested on the raft. So the flame and the cords move it only by way of the air.
- It doesn't start upward unless its lift is more than its load. A hundredth more or less than the load is enough to move it. It stays between the raft and the end of its tether. How fast it climbs is only tested.
- Unless the raft is settling it, only the air turns it, and it never picks up speed in tipping toward the side that its lift is on. A load's worth of lift, an eighth of a meter to one side of the basket, does raise that side, once any swing has stopped, and up to about 31°. How fast it turns, and where it ends up, are only tested.
- The raft settles a balloon just while it sits there with a lift of less than a quarter of its load. It's then exactly level within five seconds, and stays so. The raft only lessens the tilt and the spin, never tips it past level, and turns it by under a quarter of a degree in a step. That it starts and ends gently is only tested.
- Drooping cloth, the drifting specks and having the drawing table open make no difference to the air, the flight or the score.
- The burner is lit just while some key or pointer holds it, and so for each cord. Pressing or letting go of one changes no other. When the flying buttons go away, only what held them lets go. When all the keys are let go at once, the pointers keep their hold. That Cmd does that, and where the flame leans, are only tested.
- Limp cloth is drawn in front of taut cloth, and putting it in that order drops none. That all the cloth shows, that cold cloth goes limp, and where it falls, are only tested.

**Hovers and advice** (contest.stet, readings.stet, balloon.stet, world.stet)

- A hover takes six seconds on the mark, and time off the mark is taken away again. Nobody hovers at 0 m, at the tether's 36 m, or more than 2.5° from level, and the band is always over a meter deep. Its exact edges and its narrowing are only tested.
- The score rises only by one, and only as the player finishes a hover. That a hover does score, just when the pilot had no part in it, is only tested.
- The advice only says to open a working vent, and only says to draw one on a side that has no working vent. That those are just the vents that let air out, and that it names the high side, are only tested.
- It says that a balloon isn't lifting just when that has sat on the raft for 30 seconds on end, with the burner lit and no working vent open, whoever is flying. That no ready-made balloon is told so, even from quite cold, is only tested.
- Those 30 seconds start again at a launch, and at a redrawing that changes anything but dye. So does a flight's count of hovers, which also goes back to 0 on the raft. Otherwise the count rises with the score, but for a hover that was already under way when it started again.

**The hangar and links** (hangar.stet, chart.stet, link.stet, gallery.stet, app.stet)

These are proved of one tab's change at a time. Limits, below, has what two at once can do. Which names count as the same is only tested.

- Any drawing reads back patch for patch from the text that the hangar and links hold, and so does the name in a link. Nothing that's read has a blocked collar or cloth off the paper.
- The part after a link's `#` has at most 2,929 characters, and is refused if it's cut short.
- Keeping puts the drawing under its name as the latest, and changes no other balloon but the one that it's told to replace. A new name is refused just when the hangar is full, with 24. That the page asks before replacing is only tested.
- Renaming changes only that name, and is refused if another balloon has it. Deleting removes only that balloon, and only after a yes. That it's the balloon that the question named is only tested.
- None of the three makes a 25th balloon or two of one name, or touches one whose drawing has changed since the player saw it.
- A kept balloon's best flight starts at 0, unless it replaces one that differs only in dye. A flight's count raises just the lower bests of balloons with the same cloth, walls and vents. That the page records each new count is only tested.
- Keep never launches or redraws the balloon that's flying. That Rename, Send and Delete don't launch one isn't proved.

### What's only tested

- Hot air rises, pools, pushes cold air out of the mouth, cools through the cloth, and leaves by an open vent. Open air that the heat hasn't reached stays exactly cold, and a side with a cold pocket hangs low.
- Nothing favors a side. A balloon's mirror image, with the lean, the cords and the tilt reversed, has the mirror image of its air, to within a gram a cell after a second and a half. A wide, low balloon whose halves match hangs level, and hovers.
- No air gets colder than the night or hotter than the flame. That's tried at every step of a minute's burn and of hard leaning, venting and tilting after it, on balloons from the bare collar to the largest, and on random mazes that are redrawn or mirrored in flight.
- No cloth is ever under the water. Cold cloth settles no more than a meter above the collar, in a low heap with its ears and tails lying down, and stands up again when it's heated.
- The pilot makes at least eight hovers in 150 seconds with each ready-made balloon. On each of them, holding open the vent that the advice names raises the low side, on average over a flight.
- The drawing comes back after Undo and Redo, whether of a stroke or of Mirror, a reload, or a look at other balloons. A saved one that's damaged is passed over.
- The hangar outlasts a reload, is the same in a second tab, passes over a damaged entry, and says when it can't save. No key in it works the balloon, and only a stroke or Mirror makes a kept or sent balloon Your drawing. What Send says when the browser refuses to copy isn't tested, since the test browser never refuses.
- A double click or tap that closes the hangar, the menu, a message or a question does no more to the balloon than a single one, wherever its second half lands.
- At the drawing table no bar, hint or panel covers the collar, and every button is in reach, in some hundred windows from a phone's, either way up, to a laptop's. In a low one the bar is a single row, and the colors are beside the paper.
- The droop, the drawing tools by pointer and by keyboard, and all that the page shows, including the balloon's tilt, the flame's lean, and the lights at the edges of the band.

## Limits

- "It isn't lifting" comes after 30 seconds of unbroken burning on the raft, and foretells nothing. A balloon that would fly after a longer burn is told so too, until it leaves. One that can never fly isn't told while its burner keeps going out or a working vent keeps opening, as when the pilot vents to level it.
- Open vents can choke the flame. When many draw through a narrow neck, the currents are slowed to what the neck can carry, and the flame's heat with them. The cloth cools at its full rate.
- An outline that strays off the paper may stay unfilled if a later stroke closes it.
- An outline that Mirror closes isn't filled.
- A reload brings back the balloon that any tab saved last, which needn't be the one that this tab was flying.
- The message about a link that can't be read stays until it's dismissed.
- Outside the hangar, only one drawing is saved. The first stroke or Mirror that changes another balloon, in any tab, takes the place of Your drawing. One Undo of that step brings the earlier one back, but not after a reload.
- When a click or tap closes the hangar, the menu or a message, a press within half a second and 32 pixels of it does nothing to the paper, the sky or the bar, even if it was meant. A press that's later or farther off counts. On a card's Fly it's Stet that drops the second press, and only within about 24 pixels.
- In a window that's both low and under 520 pixels wide, as in half of a phone's screen, the bar can still cover the collar.
- A browser has no lock on its storage. If two tabs change Your drawing, or the same kept balloon, within a few milliseconds, the later one wins, and two that keep at that same moment could make a 25th or a namesake. All of them are then listed.

## What the brief left open

- Sewing counts as an opening: a new cell's air has entered, and the air of a cell that's cut away or walled over has left. Choosing another balloon, or Clear, begins a new ledger.
- A sealed pocket cools through its cloth as other air does, but has no currents, so each cell cools by itself. Night air seeps in at its seams, which are an opening for that alone. Its glow, lift and firmness fade with its warmth. A vent in a sealed pocket does nothing.
- Cloth adds to the load, but only air tilts the balloon. Drooping is for the eye, and doesn't move a cell's arm. Limp cloth resists only stretching, and a cold lobe hangs from where it's sewn on. The collar always stands, so an unlit balloon drapes from it. Cloth that reaches the lake spreads to each side in a heap about 3 m deep at most, behind the basket and the flame, and takes no weight off the balloon. Redrawing leaves the old cloth hanging as it was.
- The raft takes about four seconds to settle a balloon. It gives no help at all to one that lifts a quarter of its load or more, so a lopsided one that has just landed stays tilted until it cools.
- The pilot and the advice level a balloon by its vents, so the pilot can't level one that has none, and the advice asks for one to be drawn. A vent that's level with the mouth has no height to draw by, so it counts as none. Leaning the flame warms that side at first, but in a round balloon the heat can roll over the crown and lift the other.
- With both arrows held, or two fingers on the sky, the flame leans by the latest. Keys and a finger on the sky stay held at the drawing table, until they're let go. Only the mouse's main button holds anything, and a stroke follows only the pointer that began it. Undo, Redo, Mirror, Clear, another balloon or leaving the table ends the stroke first.
- Letting go of Cmd lets go of every flying key, and of any button that Enter is holding, since a Mac doesn't report a key that comes up under it. It doesn't take over from the pilot. A flying key that's really still down takes hold again if it repeats.
- While the paper has the focus, as it does after any stroke, the arrows move the pen, and only Space, A and D fly the balloon. While the Balloons menu has it, Space and the up and down arrows are the menu's.
- A loop fills only what was open sky, so a hole that was cut stays a hole, even if a loop is drawn in it.
- The collar round the flame can't be cut or walled. Cloth that isn't joined to it doesn't fly.
- The balloons on the far shore are scenery, with no air of their own. The reflection is foreshortened so that it stays in the picture.
- The browser keeps the balloon through a reload, and launches it afresh. Undo goes back 60 steps, and neither its steps nor the score outlast a reload.

## Your drawing

- The browser also keeps the latest balloon that the player drew on, which Balloons lists as Your drawing. It changes only by a stroke or Mirror, or by Undo or Redo of that very step. A stroke or Mirror that leaves a bare collar or a ready-made balloon doesn't change it.
- One Undo of a stroke or Mirror puts it back as it was just before that step, even if there was none, and Redo makes it the redone drawing again. Choosing a balloon, Clear, and undoing or redoing those never change it.
- If another tab has changed it since, even to a drawing that looks the same, Undo and Redo change only the balloon that's flying. Once that tab undoes its own step, they work as before.

## Mirror

- Mirror makes the right half of the paper the mirror image of the left, about the middle of the collar: cloth, walls, vents, holes and dye, loose scraps too. It's one step for Undo, and counts as a stroke does for Your drawing, a reload and the best flight.
- If the halves already match, it does nothing, and Redo keeps its steps. Bare paper matches bare paper, whatever color was once cut from it.
- Each cell that it adds to the balloon gets air just as warm as the same place on the left, if it's open to the mouth afterwards. That includes a cell that was a wall, or part of a loose scrap. Any other comes in cold, as a sealed pocket does at a launch. The ledger goes on, and has that air as entering, at its own weight, warm or cold. Strokes, Undo and Redo bring their cloth in cold.
- Air that was already there stays as it is, so a cold cell on the right stays cold, even if the left is warm. Cloth on the left that was only joined on by way of the right comes loose, and its air leaves, as after a cut.

## The hangar

- A name has 1 to 30 characters, once the spaces at its ends are dropped. They're counted as Unicode code points, so that a link has a longest size, and a flag counts as two. Names are the same if they differ only in case, or in how an accent was typed.
- Keeping under a name that's taken asks first, and so does deleting. If another tab changes that balloon while the question is up, the yes doesn't count for the changed one. A replaced balloon takes the new spelling and goes first. Renaming doesn't move one, and another's name is refused.
- If the browser won't save, the page says so and the hangar stays as it was. A damaged entry is passed over, takes none of the 24 places, and is left in the browser's storage.
- A best flight is the most hovers that the player has scored in one flight, with the same cloth, walls and vents, loose scraps included. The count goes back to 0 on the raft, at a launch, and at a redrawing that changes anything but dye. A hover that was under way then isn't counted, unless all of it slips away and it's begun afresh. Bests change only as the count rises, so a balloon that's kept in mid-flight has 0 until the next hover, and then the whole count. A replaced one keeps its best only if nothing but its dye has changed.
- A kept balloon, or one from a link, is launched as a ready-made one is, and Undo goes back. It doesn't become Your drawing until a stroke or Mirror changes it, even by way of Undo, Redo or a reload.
- A link has the name and the drawing after its `#`, so they reach no server. Opening one takes that part out of the address, so a reload doesn't launch it again. Anything else after a `#` is refused as a link that can't be read. The offer to keep shows while the balloon that's flying is the one that was sent, and after a stroke, Keep still has its name filled in.
- No key that's pressed in the hangar or in a name reaches the balloon or the drawing table, even if it's still down when the hangar closes.

## The code

It's in site/src. Start with world.stet, then balloon.stet and interior.stet for the rules, painter.stet for the picture, and app.stet for the page. Your drawing is in sketchbook.stet, and the guard against double clicks in echo.stet. The hangar's rules are in hangar.stet, its storage in keeper.stet, and its dialog in gallery.stet.

The page uses Stet's look, icons, menus, dialog, toasts, shortcuts, storage and undo. The flying keys don't use shortcuts, which hears presses but not how long a key is held. Tooltips are left out, since hints and advice stay on the screen, where a finger can't miss them. The offer to keep a sent balloon has a field and mustn't hide the balloon, so it's neither a toast nor a dialog. The hangar is a list of cards in one fixed order, with no columns to sort or filter, so it doesn't use data_table. It doesn't use storage's records either, since it has to know at once whether a save worked. Clear doesn't ask, since Undo brings the drawing back.
