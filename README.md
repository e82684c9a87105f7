# Inside a Night Balloon

This is a game for the browser, in which you draw a hot-air balloon of any shape and try to hover it over a lake at a night festival. Warm air glows, so you can watch each burn rise, pool under the crown and creep into the lobes. The balloon answers some seconds later, and ears and tails that stay cold droop.

## Run it

You need Stet, and a browser that has WebGPU. Run this in the project's folder, and open http://127.0.0.1:8080.

```sh
stet run
```

The festival's pilot flies a Rabbit until you take over. The Balloons menu has six ready-made balloons to try.

## Make a first drawing

You can simply drag a loop out from the balloon, and it fills with cloth. These steps use the keyboard's pen, so that you get the same figures.

1. Press **Draw**, and then **Clear**. All that's left is the collar, which is the sleeve round the flame.
2. Click the middle of the collar, and press Enter to put the pen down.
3. Hold Shift, and press ← three times, ↑ seven times, → three times and ↓ seven times.
4. Press Enter to lift the pen. The loop fills in, and the Lift figure ends in "of 155 kg". That's the load that the air has to carry.
5. Press **Mirror**, which copies the left half onto the right. The load is now 234 kg.
6. Press **Fly it**.

## Make a first hover

Height shows where the basket is and where it should be, as in "0.0 of 5 m". Two rows of lights show that mark too. The lift comes late, so steer by the first number of Lift.

1. Press Space to take over from the pilot. The burner is lit for as long as you hold it.
2. While you're below the mark, burn whenever the lift is under 250 kg.
3. While you're above the mark, burn only when it's under 215 kg.

Within about a minute, the basket will have been level between the lights for six seconds. Fireworks go up, Your hovers reads 1, and the mark moves on. `stet test site/src/readme.tests` follows both sets of steps in a test browser.

If you like the balloon, press **Draw** and then **Keep**, and give it a name. It goes in the hangar, from which you can fly it again or send it to a friend as a link.

## What's proved, and what's only tested

`stet prove` proves these things for every balloon and every way of flying it:

- No air is made or lost. The air inside always equals what was there, plus what entered, minus what left through the openings.
- Lift and tilt come from the weight of the air in each cell, and never straight from the flame. A pocket that's sealed off from the heat never gains any lift.
- Drawing on a balloon doesn't move it, or change the air in the cells that it keeps.
- The score rises only when the player finishes a hover, and the advice never says to open a vent that can't work.
- A drawing reads back exactly from the text that the hangar or a link holds, and a kept balloon is deleted only after a yes.

`stet test` checks the rest by example, which takes about a quarter of an hour. It's only tested that hot air rises and pools as it should, that cold cloth droops, and that the pilot can hover. So is nearly all of the page: that it steps the balloon 60 times a second, passes on each press and release, shows the right figures and picture, and saves and sends what it should.

The proofs have two more limits. Heights and tilts are proved in the flight's own units, and it's only tested that those become the right meters and degrees, both to show and to judge a hover by. And a proof says nothing of a call that panics. An index, a sum or a `require` that the compiler can't prove safe is checked as the page runs.

## The rules

Each subject below begins with how it works, including what SPEC.md left open. Only what's listed under "Proved" is proved. These words are used throughout:

- The *mouth* is the collar's open end. Air is *open* if it has a way to the mouth, and otherwise it's in a *sealed pocket*.
- A *working vent* is one that's open to the mouth and higher than it. One that's level with the mouth has no height to draw by.
- The *load* is the basket and the cloth that's sewn on.
- A *launch* puts a fresh balloon on the raft, as Clear, Balloons, the hangar and a link do.
- A *redrawing* changes the balloon that's flying, as a stroke, Mirror, Undo and Redo do.

### The air

The envelope is a grid of cells of equal volume, and each holds a whole number of milligrams of air. A warm cell is simply one that holds less. Floating-point currents propose how much should move, and a small proved ledger moves it.

A sealed pocket has no currents, so each of its cells cools by itself, and its glow, lift and firmness fade with its warmth. Night air seeps in at its seams, which are an opening for that alone. A vent in it does nothing.

Proved:

- The ledger always balances, and no cell holds less than nothing. A move between cells counts as neither entering nor leaving. Only a launch begins a new ledger.
- Its four figures, in whole kilograms, add up exactly. The air inside is within 1.5 kg of the truth, and the others within half a kilogram.
- The cells that hold air are just the cloth and vents that are joined to the collar. A cell counts as open just when air has a way from it to the mouth.
- In flight, air only moves between open cells that are neighbors, through the mouth, through a vent whose own cord is pulled, or in at the seams of a sealed pocket.
- A sealed pocket is cold at a launch, and no step or redrawing adds to the lift of any of its cells. A warm one gets heavier at every step, until it's exactly as cold as the night. Each of its cells loses 3% of its warmth a second, plus 20% for each side that faces the night.

Only tested:

- How much air moves, and which way it goes through the mouth or a vent. Hot air rises, pools, pushes cold air out of the mouth, and leaves by an open vent.
- Open air cools at the same rate as sealed air, and stays exactly cold until the heat reaches it.
- Nothing favors a side. A balloon's mirror image, with the lean, the cords and the tilt reversed, has the mirror image of its air, to within a gram a cell after a second and a half.
- No air gets colder than the night or hotter than the flame. That's tried at every step of a minute's burn, and of hard leaning, venting and tilting after it, on balloons from the bare collar to the largest. It's also tried on random mazes that are redrawn or mirrored in flight.

### Lift and tilt

Cloth adds to the load, but only air tilts the balloon. Leaning the flame warms that side at first, but in a round balloon the heat can roll over the crown and lift the other. So the pilot and the advice level a balloon by its vents. The pilot can't level one that has none, and the advice asks for one to be drawn.

The raft takes about four seconds to settle a balloon that has landed. It gives no help to one that still lifts a quarter of its load, so a lopsided one stays tilted until it cools.

Proved:

- Each cell lifts by the weight of the night air that it displaces, less its own air. It turns the balloon by that lift times its leverage about the basket. So a cold cell does neither.
- A balloon's next height and tilt depend only on that lift and turning, its load, its motion, and how long it has rested on the raft. So the flame and the cords move it only by way of the air.
- It doesn't start upward unless its lift is more than its load. A hundredth more or less than the load is enough to move it. It stays between the raft and the end of its tether.
- Unless the raft is settling it, only the air turns it, and it never picks up speed in tipping toward the side that its lift is on. A load's worth of lift, an eighth of a meter to one side of the basket, does raise that side, once any swing has stopped, and up to about 31°.
- The raft settles a balloon just while it sits there with a lift of less than a quarter of its load. It's then exactly level within five seconds, and stays so. The raft only lessens the tilt and the spin, never tips it past level, and turns it by under a quarter of a degree in a step.

Only tested:

- How fast it climbs and turns, where it ends up, and that the raft's settling starts and ends gently.
- A side with a cold pocket hangs low. A wide, low balloon whose halves match hangs level, and hovers.
- The pilot makes at least eight hovers in 150 seconds with each ready-made balloon.

### Cloth and the picture

Drooping is for the eye. It doesn't move a cell's leverage, or take any weight off the balloon. Limp cloth resists only stretching, and a cold lobe hangs from where it's sewn on. The collar always stands, so an unlit balloon drapes from it. Cloth that reaches the lake spreads to each side, behind the basket and the flame, in a heap about 3 m deep at most. Redrawing leaves the old cloth hanging as it was.

The balloons on the far shore are scenery, with no air of their own. The reflection is foreshortened so that it stays in the picture.

Proved:

- Drooping cloth, the drifting specks and having the drawing table open make no difference to the air, the flight or the score.
- Limp cloth is drawn in front of taut cloth, and putting it in that order drops none.

Only tested:

- All the cloth shows, and none is ever under the water. Cold cloth goes limp, and settles no more than a meter above the collar, in a low heap with its ears and tails lying down. It stands up again when it's heated.
- The picture shows the balloon's tilt, the flame's lean, and the lights at the edges of the band.

### The controls

| To | Hold |
|-|-|
| Burn | Space, ↑, the Burn button or the sky |
| Lean the flame | ← or →, or the sky on that side |
| Open the vents on one side, which raises the other | A or D, or that side's button |
| Open all the vents | ↓ |

Keys, buttons and fingers can all be held at once, though only the mouse's main button holds anything. With both arrows held, or two fingers on the sky, the flame leans by the latest. Keys and a finger on the sky stay held at the drawing table, until they're let go. While the Balloons menu has the focus, Space, ↑ and ↓ are the menu's.

Letting go of Cmd lets go of every flying key, and of any button that Enter is holding, since a Mac doesn't report a key that comes up under it. That doesn't take over from the pilot. A flying key that's really still down takes hold again if it repeats.

Proved:

- The burner is lit just while some key or pointer holds it, and so for each cord. Pressing or letting go of one changes no other.
- When the flying buttons go away, only what held them lets go. When all the keys are let go at once, the pointers keep their hold.

Only tested:

- Where the flame leans, and what Cmd does.
- A double click or tap that closes the hangar, the menu, a message or a question does no more to the balloon than a single one, wherever its second half lands.

### Hovers and advice

To hover, hold the basket level in the band between the lights. Then the mark moves on, to a salute of fireworks. A flight also has its own count of hovers, which the hangar's best flights go by.

Proved:

- A hover takes six seconds on the mark, and time off the mark is taken away again. Nobody hovers at 0 m, at the tether's 36 m, or more than 2.5° from level, and the band is always over a meter deep.
- The score rises only by one, and only as the player finishes a hover.
- The advice only says to open a working vent, and only says to draw one on a side that has none.
- It says that a balloon isn't lifting just when that has sat on the raft for 30 seconds on end, with the burner lit and no working vent open, whoever is flying.
- Those 30 seconds and the flight's count start again at a launch, and at a redrawing that changes anything but dye. The count also goes back to 0 on the raft. Otherwise it rises with the score, but for a hover that was under way when it started again. That one counts only if all of it slips away and it's begun afresh.

Only tested:

- The band's exact edges, its narrowing, and that a hover does score just when the pilot had no part in it.
- The words of each piece of advice say what it means. The working vents are just those that let air out, and the advice names the one on the high side. On each ready-made balloon, holding that open raises the low side, on average over a flight.
- No ready-made balloon is told that it isn't lifting, even from quite cold.

### Drawing

Draw, or E, opens the drawing table, where the tools add cloth, inner walls, vents and dye, or cut. The air keeps moving meanwhile. The collar can't be cut or walled, and cloth that isn't joined to it doesn't fly.

A closed outline fills itself in, even if the stroke that closes it strays off the paper. It fills only what was open sky, so a hole that was cut stays a hole, even if a loop is drawn in it. A stroke follows only the pointer that began it. Undo, Redo, Mirror, a launch or leaving the table ends the stroke first.

With no pointer, Tab to the paper, move the pen with the arrows (Shift goes faster), and press Enter to put it down or lift it. While the paper has the focus, as it does after any stroke, only Space, A and D fly the balloon.

Undo goes back 60 steps, each of which is a stroke, a Mirror or a launch. The browser saves the balloon that's flying, and a reload launches it afresh. Neither Undo's steps nor the score outlast a reload.

Proved:

- Sewing counts as an opening. In a redrawing, the air of new cells enters, and the air of cells that are cut away or walled over leaves. No other cell's air changes, nor any current between open cells. The balloon doesn't move.
- New cells are cold, unless the crew warm them.
- Dye changes only color, and no tool but Cloth changes anything as it's lifted.

Only tested:

- What each tool does, by pointer and by keyboard. The crew never warm the cloth of a stroke, Undo or Redo, and a dyed balloon flies exactly as it would have.
- The drawing comes back after Undo and Redo, a reload, or a look at other balloons. A saved one that's damaged is passed over.
- No bar, hint or panel covers the collar, and every button is in reach, in some hundred windows from a phone's, either way up, to a laptop's. In a low one the bar is a single row, and the colors are beside the paper.

### Mirror

Mirror makes the right half of the paper the mirror image of the left, about the middle of the collar. It copies cloth, walls, vents, holes, dye and loose scraps. Cloth on the left that was only joined on by way of the right comes loose, as after a cut.

It's a redrawing like any other, so the ledger goes on, with the new air entering at its own weight. Air that was already there stays as it is, even a cold cell on the right whose place on the left is warm.

Proved:

- Afterwards the halves match patch for patch, and the left is as it was. If they matched already, nothing changes. Bare paper matches bare paper, whatever color was once cut from it.
- Each cell that it adds is on the right, and may have been a wall or part of a loose scrap. If it's open afterwards, the crew make it exactly as warm as the same place on the left, and it lifts at once. Any other is exactly cold.

Only tested:

- The new half glows and stands.
- It counts as one stroke for Undo, Your drawing, a reload and the best flight. One that changes nothing is no step, and Redo keeps its steps.

### Your drawing

Balloons lists the latest balloon that the player drew on, in any tab, as Your drawing. The browser saves it, and it's the only drawing that's saved outside the hangar, besides the one that's flying. So the first stroke on another balloon takes its place. Mirror counts as a stroke here.

Proved:

- Only the end of a stroke asks for a balloon to be saved as Your drawing.
- Taking that back puts Your drawing just as it was, even if there was none, and doing it again brings the new one. Neither replaces any drawing but the very one that it expects.

Only tested, by cases and with two tabs at random:

- One Undo takes back its own stroke's saving, and Redo does it again. Nothing else changes Your drawing: not a launch, whether of a ready-made, kept or sent balloon, nor undoing or redoing one, nor a reload.
- A stroke that leaves a bare collar or a ready-made balloon doesn't change it.
- If another tab has changed it since, even to a drawing that looks the same, Undo and Redo change only the balloon that's flying. Once that tab undoes its own step, they work as before.

### The hangar

Keep at the drawing table, or Hangar in Balloons, opens the hangar, to keep the present drawing under a name. It lists its balloons with the latest kept first, and the three latest glow on the far shore. Each can be renamed, which doesn't move it, or deleted, sent as a link, or flown, which launches it as a ready-made one is.

A name has 1 to 30 characters, once the spaces at its ends are dropped. They're counted as Unicode code points, so that a link has a longest size, and a flag counts as two.

A balloon's *best flight* is the most hovers that the player has scored in one flight with the same cloth, walls and vents, loose scraps included. Bests change only as the flight's count rises. So a balloon that's kept in mid-flight has 0 until the next hover, and then the whole count.

Proved, of one tab's change at a time:

- Keeping puts the drawing first, under the name as it was just spelled, and changes no other balloon but the one that it's told to replace. A new name is refused just when the hangar is full, with 24. Keep never launches or redraws the balloon that's flying.
- Renaming changes only that name, and is refused if another balloon has it. Deleting removes only that balloon, and only after a yes.
- None of the three makes a 25th balloon or two of one name, or touches one whose drawing has changed since the player saw it.
- A best flight starts at 0, unless its balloon replaces one that differs only in dye. A flight's count raises just the lower bests of balloons with the same cloth, walls and vents.

Only tested:

- Names are the same if they differ only in case, or in how an accent was typed.
- The page asks before it replaces a balloon, and deletes the one that its question named. If another tab changes that balloon while the question is up, the yes doesn't count.
- The page records each new count.
- The hangar outlasts a reload, and is the same in a second tab. If the browser won't save, the page says so and the hangar stays as it was. A damaged entry is passed over, takes none of the 24 places, and is left in the browser's storage.
- No key that's pressed in the hangar or in a name reaches the balloon or the drawing table, even if it's still down when the hangar closes.

That Rename, Send and Delete don't launch a balloon isn't proved. What Send says when the browser refuses to copy isn't even tested, since the test browser never refuses.

### Links

A link has a balloon's name and drawing after its `#`, so they reach no server. Opening one launches the balloon, and takes that part out of the address, so that a reload doesn't launch it again. Anything else after a `#` is refused as a link that can't be read. The page offers to keep a sent balloon while that's the one that's flying, and after a stroke, Keep still has its name filled in.

Proved:

- Any drawing reads back patch for patch from the text that the hangar and links hold, and so does the name in a link. Nothing that's read has a blocked collar or cloth off the paper.
- The part after the `#` has at most 2,929 characters, and is refused if it's cut short.

## Limits

- A very flat balloon that a long lean has tipped can stay tilted for minutes.
- "It isn't lifting" foretells nothing. A balloon that would fly after a longer burn is told so too, until it leaves the raft. One that can never fly isn't told while its burner keeps going out or a working vent keeps opening, as when the pilot vents to level it.
- Open vents can choke the flame. When many draw through a narrow neck, the currents are slowed to what the neck can carry, and the flame's heat with them. The cloth cools at its full rate.
- An outline that strays off the paper may stay unfilled if a later stroke closes it. One that Mirror closes isn't filled.
- A reload brings back the balloon that any tab saved last, which needn't be the one that this tab was flying. After it, Undo can't bring back a Your drawing that a stroke has replaced.
- The message about a link that can't be read stays until it's dismissed.
- When a click or tap closes the hangar, the menu or a message, a press within half a second and 32 pixels of it does nothing to the paper, the sky or the bar, even if it was meant. A press that's later or farther off counts. On a card's Fly it's Stet that drops the second press, and only within about 24 pixels.
- In a window that's both low and under 520 pixels wide, as in half of a phone's screen, the bar can still cover the collar.
- A browser has no lock on its storage. If two tabs change Your drawing, or the same kept balloon, within a few milliseconds, the later one wins. Two that keep at that same moment could make a 25th or a namesake, and all of them are then listed.

## The code

It's in site/src, and each claim is beside the code that it's about. Start with world.stet, which steps everything, and app.stet, which is the page.

| For | Read these .stet files |
|-|-|
| The air | interior has the step, which calls burner, vents, cooling, currents and drafts. air is the ledger, envelope and flood find the cells that hold it, and sewing refits it in a redrawing. |
| Flight | balloon, lift, flight and pilot |
| Hovers and advice | contest, streak and readings |
| The picture | painter, and cloth for the droop |
| The controls | cockpit and grips, and echo for the guard against double clicks. session runs the world. |
| Drawing | pattern and workshop have the rules, and drawing, keyboard_pen and toolbar are the table. history is Undo, and sketchbook saves Your drawing. |
| The hangar | hangar and names have the rules, and keeper the storage. gallery is the dialog, with card and keep_form in it, and typing keeps its keys from the balloon. |
| Links | link and chart have the format, and offer opens one. |

A module's tests are in the .tests file of the same name. Those that span the page are in flying, advice, mirror, layout and readme.tests. The page's tests work it through player.tests, and read it through instruments.tests and picture.tests. helpers.tests has some plain balloons.

The page uses Stet's look, icons, menus, dialog, toasts, shortcuts, storage and undo. The flying keys don't use shortcuts, which hears presses but not how long a key is held. Tooltips are left out, since hints and advice stay on the screen, where a finger can't miss them. The offer to keep a sent balloon has a field and mustn't hide the balloon, so it's neither a toast nor a dialog. The hangar is a list of cards in one fixed order, with no columns to sort or filter, so it doesn't use data_table. It doesn't use storage's records either, since it has to know at once whether a save worked. Clear doesn't ask, since Undo brings the drawing back.
