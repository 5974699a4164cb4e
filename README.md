# Rigging the Right Tow

This page is for someone who trains tow drivers. You set up a stranded vehicle and rig a tow for it, and an annotated side view shows why each choice rules others out. You can compare the rigs that work, and print one as a teaching sheet.

**The fleet, vehicles, puzzles and rules are invented training assumptions,** and aren't advice for a real tow.

## Start it

You need Stet, and Node 22.15 or later. Run this here, and open http://127.0.0.1:8080.

    stet run --watch

Stet's pages are experimental, and this one has been tried only in Chromium.

## From a puzzle to a printed sheet

1. Press **The low garage**. A wagon sits under a 7 ft roof, and the headline says "4 rigs can do this job".
2. Press **Ox heavy wrecker**, which is ruled out. The page says "The Ox is too wide for the lane", and draws the attempt, with the trouble in red. Press **Back to my rig**.
3. Choose **No dollies**. That leaves one rig: "Camel, rear end first, rear skates, short drag out. It takes 29 minutes." Press **Choose this rig**.
4. In the table, tick **Compare** on the first two rows. Side by side, the Terrier has 3 in of headroom, and the Camel 17 in.
5. Press **Teaching sheet** beside the headline. It opens "The wagon and the Camel flatbed", with 6,754 lb and 9,746 lb on the truck's axles.
6. Type "Skate the rear wheels first." as your note, and press **Print**.

For your own lesson, set the vehicle, damage, access and cargo, and tick any trucks that are out on a call. Then choose the truck, lifting end, dollies, skates, winching and whether to unload, in any order. Press a choice again to clear it. Back undoes a step, and a bookmark keeps the lesson.

## What is proved, and what is only tested

These promises are proved of the code that works out the answers, for every situation and any choices.

- An option is available exactly when some complete, workable rig includes it.
- A blocked option names the choices responsible, and cites just enough rules to stop it.
- Changing the situation never swaps your equipment.
- The weights on all wheels add up to the whole rig, and each is right to the pound.
- A workable rig is within every limit on height and weight, and its truck isn't out on a call.

That the page shows those answers is only tested. So are its sentences, its drawings, the time on scene, the printed sheet, and nearly all that it does with links and notes.

The proofs take the fleet's and vehicles' figures as given. They say that an answer is right, and not that there always is one. Finding the reasons and the rig to draw is proved never to crash, but the rest of the page isn't.

## The finer rules

A rule is proved only where it says so. The two proofs marked † rely on Stet's experimental model of pages.

### Choices

Proved:

- **An option is marked as ruled out** just when no workable rig has it along with your choices in the other five rows. But a choice of yours stays unmarked if only your other choices clash.
- **Choices are blamed in groups.** Each group is made of your choices, is enough to rule the option out, and has no choice to spare. No group is missed, no other choice is named, and clearing those that are named frees the option. If the situation alone rules it out, none is named.
- **Choices that stop working are blamed likewise,** and only those in a clash turn red. If any rig works, clearing them is enough, and there's a fix. Each fix leads to a workable rig, fills no row that you left open, and swaps as few choices as it can.
- **Changing the situation, cargo and ticks included, leaves your choices and the compared rigs alone.** It's the only step that can make your choices stop working, and the only one that the puzzles and the situation form take.†
- **Comparing swaps no choice,** and clearing empties just what you cleared. Taking several choices at once gives you just those, or changes nothing if they don't work.
- **The rig to draw** has your choices, works if any such rig does, and is the quickest of those. Workable rigs are listed once each, quickest first.

Not proved:

- A choice that has turned red changes only when you press it, or a button that says how.
- Equally quick rigs are in the order of their gear, whatever the ticks, and then aboard comes first.
- A compared rig that stops working says why, and can't be chosen or made into a sheet. If it unloads, it keeps "cargo unloaded" in its name once the cargo has gone.

### Reasons and captions

Proved:

- **The cited rules are enough, and each is needed.** Together they stop every rig with the option and the blamed group. For each, there's such a rig that breaks it and none of the others.
- **A reason names the gear that it depends on,** as in "Rear end + No dollies?" Its rule stops every rig with that gear, the option and the blamed group. No two reasons in a list name the same gear.

Not proved:

- A reason's wording, too, holds for every rig that its lead-in allows.
- If the situation alone rules an option out, its caption names one cause, and pressing it gives the rest. That's the cargo, if the option would be available without it, or else a truck that's out and could have used it, or else the chief cause. If no rig can do the job, it's "the whole situation".
- A reason or a sheet's "Never here" blames cargo only where the empty vehicle would keep that rule. A reason then starts "Because of the load" or "Because of the box". If cargo only adds to a figure that was too much anyway, it starts "With".

### Workable rigs, weights and headroom

A rig is workable if it breaks none of the 21 rules in Training assumptions. On a flatbed, the lifting end is the one that goes up the deck first. The weights are static. A wheel-lift takes just the lifted axle's weight, dollies count when they're fitted, and skates weigh nothing.

Proved:

- **A workable rig does no harm** (see `does_no_harm`). It has at least 2 in to spare under a roof, keeps at least half of the steering axle's weight, and is within the ratings of its lift or deck, its dollies and, on a bank, its winch. It never trails driven or damaged wheels, winches a seized one without a skate, skates a free one, or unloads a vehicle with no cargo.
- **The rules on headroom, ratings and steering weight refuse no rig that's within those limits.** An undamaged vehicle with room to turn can always be towed, whatever it carries, so long as the Ox and the Camel are in. Easing a job for the same vehicle and cargo, as with less damage, a higher roof or a truck that comes back, never rules out a rig, except by the rule against needless skates.
- **The wheels bear the truck, vehicle, dollies and load,** wherever the load rides and even for a rig that doesn't work. The trailing wheels bear their own axle and any dollies, a flatbed's axles balance what's on its deck, and what hangs lightens the steering axle by the law of the lever. If that would take it below 0 lb, it bears 0, and the drive axle bears all that doesn't trail. No weight is negative.
- **The headroom is the gap over the tallest thing that goes in,** rounded down to the inch. That's the truck or a corner of the raised vehicle's roof, before or after any dollies go on, or in a drag, the vehicle on its skates.

Not proved:

- The other 15 rules refuse no more than their wording says. Needless skates are ruled out, but needless dollies are only slower.
- Training assumptions gives every figure behind the weights, the headroom and the time.

### Cargo

Cargo is a load of up to 1,200 lb, in steps of 50, and a weightless roof box up to 24 in tall. The load is in the cabin (midway between the axles), in the trunk or bed (over the rear axle) or on a hitch carrier (40 in behind that axle).

Proved:

- **Left aboard,** the load adds to the rear axle its weight × its distance behind the front axle ÷ the wheelbase, rounded up, and the front axle takes the rest. The box adds to the vehicle's height. The weights, headroom and ratings use these figures.
- **Unloaded,** the vehicle is towed empty, and the load rides wholly on the truck's drive axle. The rig then breaks just the rules that it would with no cargo, except that down a bank the winch bears the load, which comes off only after the pull.

Not proved:

- Unloading takes a minute for each 50 lb, and 5 for a box.
- Changing the vehicle keeps the cargo, and picking a puzzle replaces it. The load's place is remembered while there's no load, and a puzzle without one resets it to the cabin.
- The lifting ends' captions give the laden axles until you choose "Unload it first".

### A box that's too tall for a drag

Proved:

- **The roof that's worked out is the lowest that would do.** Under any lower roof, only rigs that unload can work. Under that one, a drag on the right skates clears, though another rule may still stop it.

Not proved:

- The box stays as you set it. Pressing "Leave it aboard" then gives the height in a drag, on the skates that the vehicle needs, and the roof that it needs, whatever else rules the option out. So does that choice when it has turned red.
- Those figures follow a reason about a lift's height, if there is one. Otherwise they get the last line, which cites no rule.
- Other reasons, the diagram and the compared cards may give only a lift's height.

### Trucks that are out on a call

Any trucks may be out, and none is at first. Being out is rule 21, and is cited and drawn like any other.

Proved:

- **A rig works just when it would with every truck in, and its own truck is in.** The table and the headline count only those. The ticks change no weight or headroom.
- **The only rule cited against a truck that's out is that it's out,** even if the job would rule it out too.

Not proved:

- That truck's caption, and a sheet's answer for it, are just "Out on a call". The diagram still marks whatever else would go wrong.
- If you had chosen it, it stays chosen and turns red, with fixes, and a press clears it. Its sheets and their notes come back when it does.
- An option that would be ruled out anyway cites the rules that it would with every truck in.
- If only trucks that are out could do the job, the headline is "No truck that's in can do the job".
- On the page and a sheet, the story ends with which trucks are out.
- Picking a puzzle leaves the ticks, and it shows as picked whatever they are.

### Sheets

Proved:

- **"Never here" has all the rules** that are cited when the option is pressed with nothing chosen, and between them they stop every rig that has it. Putting them in words is only tested.

Not proved:

- Of an option that only trucks that are out could use, a sheet says "Not today" instead, and names them all.
- A sheet is for the situation on screen and the rig whose button you pressed, even after a refused link. Closing it changes nothing.
- With no cargo, a sheet doesn't mention any.
- A sheet with a one-line note fits one page of Letter or A4, and a longer note can run onto a second. One with cargo is wider, and its pictures are a tenth smaller. One with trucks out has slightly smaller gaps.

### Notes

Each sheet has its own note, which shows only there and is never changed by writing another. Notes stay in this browser, whose tabs share them, and aren't in the address.

Two sheets are the same when their situation and rig are, whatever is chosen, compared or out on a call. The roof's height counts only in a garage, and the load's place only when there's a load. Older notes are still on their sheets. All that's proved is that the ticks never change the name under which a note is kept.

### The last note

A sheet with no note has a button that copies in the last note that you wrote, once there is one.

- **Typing or pasting is writing,** even over a longer note.
- **Shortening a note and closing its sheet is writing it.**
- **Erasing a note doesn't change which is the last.** Deletions that end in a blank note count as one erasure, however long you pause, unless the sheet closes or another tab writes between them.
- A note from when all sheets shared one is the last until you write another.

### Links

The situation, ticks, choices and comparison are in the address.

Proved:

- **The page changes its address only to take a step, or to open or close a sheet.**†
- **Your choices, the cargo and the ticks read back the same** from the text that stands for them. Its trip through the address is only tested, as is the rest of a link.

Not proved:

- A link with any part that can't be read, such as an unknown truck or cargo outside the limits, is refused whole, and the first puzzle is shown.
- Where a link gives the same part twice, as in `out=mule&out=ox`, only the first counts.
- A link to the sheet of a rig that doesn't work opens everything but the sheet. A message says why and names the rig, and goes at your next step. Pressing a ruled-out option to see why isn't a step.
- A link from before there were ticks opens with every truck in. One from before there was cargo opens with none, and with the sixth row open, and its compared rigs and its sheet have "Leave it aboard".

### Drawings and type

- The diagram says when the truck's front wheels lift.
- A load is drawn just where the sums put it, so a hitch carrier overlaps a long tail. An unloaded box rides on the truck. On the flatbed, unloaded cargo is drawn in a rack under the deck.
- Skates tried with no winching are drawn at the scene in red, and change no figure. The ring is on one, at the lifted end if possible.
- A figure stays on one line with its units, but those in your own note are left as you typed them.
- The page is always light, like a newspaper.

## The code

    stet test       # takes several minutes, and some tests need Chromium
    stet prove
    stet release    # writes the site to site/dist

In the code, a *load* is only what the vehicle carries, and the vehicle on the truck is *raised*. A *note* is the trainer's, and the diagram has *annotations*.

| In site/src | What's there |
|-|-|
| towing/ | The fleet, cargo, rules and search, with their claims and no vars or views |
| towing/blame.stet, citations.stet | The choices to blame, and the rules to cite |
| towing/cargo_blame.stet, truck_blame.stet | Whether cargo is to blame, or a truck that's out |
| towing/drag_roof.stet, words/tall_box.stet | The roof that a tall box needs, and when the page gives it |
| words/ | The sentences, such as captions, reasons, annotations and a sheet's answers |
| drawing/ | The side views, and where their annotations point |
| views/ | The controls, verdict, table, comparison and sheet |
| app.stet, lesson.stet, link.stet | The page, its state, and how that's kept in the address |
| sheet_notes.stet, last_note.stet | Each sheet's note, and which is the last |
| helpers.tests, session.tests, readback.tests | The tests' shared helpers, random steps and read-back |
| agreement.tests | Holds the page to the proved functions, for all 144 combinations of empty vehicle, truck, end and dollies, generated plans and 30 random lessons |
| cargo.tests, trucks_out.tests | Whole lessons, worked out by hand |
| figures.tests | Keeps figures with their units |

Every other test is in or beside the file that it's about. Those of the sheet fit 26 sheets on a page, those of Training assumptions work out every rig's figures from its tables alone, and those of the last note follow a plain model. app.tests runs the example above.

The page uses Stet's look, icons, extra/data_table, and the dialog and tabs widgets. It leaves these parts, which might have fit:

- **tooltips,** since a reason has to show on a touch screen, and stay while the diagram is read.
- **toasts,** since a clash has to stay until it's dealt with.
- **menus,** since the settings are plain selects.
- **extra/zoomable,** since zooming would part each line from its annotation. On a phone they become a numbered list.
- **extra/undo,** since Back does that.
- **extra/data_table for the side-by-side cards,** since each rig there is a column with pictures.
