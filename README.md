# Rigging the Right Tow

A page for someone who trains tow drivers. Set up a stranded vehicle, rig a tow for it, and see in an annotated side view why each choice rules others out. **The fleet, vehicles, puzzles and rules are invented training assumptions,** and aren't advice for a real tow.

It's written in Stet, whose pages are experimental, and has been tried only in Chromium. It has no server.

    stet run --watch    # serves it on port 8080, and needs Node 22.15 or later
    stet test           # a few of the tests need Chromium
    stet prove
    stet release        # writes the site to site/dist

## Using it

1. Pick a puzzle, or set the vehicle, damage, access and cargo yourself. Tick any trucks that are out on a call.
2. Choose the truck, lifting end, dollies, skates, winching and whether to unload, in any order. Press a choice again to clear it. Until all six are made, the quickest rig that has your choices is drawn.
3. Press a ruled-out option to see why. The diagram draws the attempt, with what goes wrong in red.
4. Tick **Compare** in the table to put rigs side by side.
5. Press **Teaching sheet** to print one, with a note of your own.

The situation, ticks, choices and comparison are in the address, so Back undoes a step and a bookmark keeps a lesson. Notes aren't. They stay in this browser, whose tabs share them.

A link to the sheet of a rig that doesn't work opens its situation, ticks, choices and comparison, with no sheet. A message says why and names the rig. It goes at your next step. Pressing a ruled-out option to see why isn't a step, so it stays for that. Where a link gives the same part twice, as in `out=mule&out=ox`, the first counts and the rest is ignored.

Each sheet has its own note. Two sheets are the same when their situation and rig are, whatever is chosen, compared or out on a call, but the roof's height counts only in a garage, and the load's place only when there's a load. A sheet with no note has a button that copies in the last note that you wrote, once there is one. Erasing a note doesn't change which that is. Shortening a note and closing its sheet is writing it, and so is typing or pasting over it. But deletions that end in a blank note, with no closing of the sheet between them, count as one erasure, however long you pause. If this browser has a note from when all sheets shared one, that's the last note until you write another.

## Cargo

Cargo is a load of up to 1,200 lb, in steps of 50, and a weightless roof box up to 24 in tall. The load is in the cabin (midway between the axles), in the trunk or bed (over the rear axle) or on a hitch carrier (40 in behind that axle). Changing the vehicle keeps the cargo, and picking a puzzle replaces it.

- **Left aboard,** the load adds to the rear axle its weight × its distance behind the front axle ÷ the wheelbase, rounded up, and the front axle takes the rest. The box adds to the vehicle's height. Every rule and sum uses these figures.
- **Unloaded,** the vehicle is towed empty. The load rides wholly on the truck's drive axle and counts against no lift, deck or dolly rating, and the box counts for no headroom. That takes a minute for each 50 lb, and 5 for a box.
- **Down a bank,** cargo comes off only after the pull, so the winch bears the load either way.
- **With no cargo,** there's nothing to unload (rule 20), and a sheet doesn't mention any.
- **No wheel bears less than nothing.** If the lever would take the steering axle below 0 lb, it bears 0, the drive axle bears all that doesn't trail, and the diagram says that the front wheels lift.
- **A box that's too tall for the garage stays as you set it.** Only rigs that unload can then work. Whenever it's too tall even for a drag, pressing "Leave it aboard" gives the height in a drag, on the skates that the vehicle needs, and the roof that it needs, whatever else rules the option out. So does that choice when it has turned red. Other reasons, the diagram and the compared cards may give only a lift's height.
- **Rigs that are equally quick** are in the order of their gear, and then aboard comes first.
- **A link from before there was cargo** opens with none, and with the sixth row open. Its compared rigs and its sheet leave it aboard, and notes stay on their sheets. A link with cargo outside the limits is refused whole.

## Trucks that are out on a call

Any number of the four trucks may be out, and none is at first.

- **No rig works if its truck is out** (rule 21). So it isn't in the table or the count, and is never offered as the quickest. The other rigs keep their order and figures.
- **The truck's caption is "Out on a call",** even if the job would rule it out too, and pressing it gives that reason alone. A sheet's answer for it is just "Out on a call."
- **The story ends by saying which trucks are out,** on the page and on a sheet.
- **The ticks belong to the day, and not to the job.** Picking a puzzle leaves them, the puzzle shows as picked whatever they are, and they don't tell sheets apart for notes.
- **A link from before there were ticks** opens with every truck in. One that names an unknown truck is refused whole.

## The rules that it keeps

These are proved of the code that works out the answers, for every situation and any choices. That the page shows those answers is only tested.

- **An option is available exactly when some complete, workable rig includes it,** along with your choices in the other five rows. A rig is workable if it breaks none of the 21 rules at the foot of the page. An option is marked as ruled out just when it isn't available, but a choice of yours stays unmarked if only your other choices clash.
- **A blocked option names the choices responsible.** They're blamed in groups. Each group is made of your choices, is enough to rule the option out, and has no choice to spare. No group is missed, no other choice is named, and clearing those that are named frees the option. If the situation alone rules it out, none is named.
- **The rules that are cited are enough, and each is needed.** Between them they stop every rig that has the option and the blamed group. For each, there's such a rig that breaks it and none of the other cited rules.
- **A reason names the gear that it depends on,** as in "Rear end + No dollies?" Its rule stops every rig that has that gear, the option and the blamed group. No two reasons in a list name the same gear.
- **A sheet's “Never here” has all the rules** that are cited when the option is pressed with nothing chosen, and between them they stop every rig that has it. Putting them in words is only tested, and so is whether a sheet says “Never here” or “Not today”.
- **Choices that stop working are blamed in the same way.** If any rig works, clearing the marked choices is enough, and there's a fix. Each fix leads to a workable rig, fills no row that you left open, and swaps as few choices as it can.
- **Changing the situation, cargo and ticks included, never swaps your equipment,** or changes the rigs being compared. Nor does comparing swap it. Clearing empties just what you cleared, and taking several choices at once gives you just those, or nothing changes if they don't work. No step but a change of situation takes you from choices that work to choices that don't. Keeping them in the address is only partly proved, as it says below.
- **The rig to draw has your choices, works if any such rig does, and is the quickest of those.** Workable rigs are listed once each, quickest first.
- **No rig whose truck is out is ever among the workable ones,** which the table lists and the headline counts. A rig works just when it would with every truck in and its own truck is in, and the ticks change no weight or headroom. The only rule cited against a truck that's out is that it's out, though the diagram still marks whatever else would go wrong.
- **The weights on all wheels add up to the whole rig,** which is the truck, vehicle, dollies and load, wherever the load rides and even for a rig that doesn't work. Each axle's weight is right to the pound, and none is below 0. The trailing wheels bear their own axle and any dollies, what hangs lightens the steering axle by the law of the lever until the front wheels lift, and a flatbed's axles balance what's on its deck.
- **A load that's left aboard is shared between the vehicle's axles** as "Cargo" says. One that's unloaded adds to the drive axle alone, and the rig then breaks just the rules that it would with no cargo, except for the pull up a bank.
- **The headroom is the gap over the tallest thing that goes in,** rounded down to the inch. That's the truck or a corner of the raised vehicle's roof, before or after any dollies go on, or in a drag, the vehicle on its skates. A box counts just when it's left aboard.
- **Where a box is too tall even for a drag, the roof that's worked out is the lowest that would do.** Under any lower roof, nothing works with the box aboard. Under that one, a drag on the right skates clears, though another rule may still stop it. When the page gives that figure, and in what words, is only tested.
- **A workable rig does no harm** (`does_no_harm` has the whole list). It has at least 2 in to spare under a roof, keeps at least half of the steering axle's weight, and is within the ratings of its lift or deck, its dollies and, on a bank, its winch, which bears the load either way. It never trails driven or damaged wheels, winches a seized one without a skate, skates a free one, or unloads a vehicle with no cargo.
- **The rules on headroom, ratings and steering weight refuse no rig that's within those limits,** and an undamaged vehicle with room to turn can always be towed, whatever it carries, so long as the Ox and the Camel are in. Easing a job for the same vehicle and cargo, as with less damage, a higher roof or a truck that comes back, never rules out a rig, except by the rule against needless skates.

Four things are proved of the page itself. The first two rely on Stet's experimental model of pages.

- The situation form takes no step but setting the situation.
- The page changes its address only to take a step, or to open or close a sheet.
- Your choices, the cargo and the ticks read back the same from the text that stands for them in the address. Putting that text into the address, and taking it out again, is only tested.
- The ticks never change the name under which a sheet's note is kept.

**Where the proofs stop.** They take the figures for the fleet and the vehicles as given. They say that an answer is right, and not that there always is one: finding the reasons and the rig to draw is proved never to crash, but the rest of the page isn't.

**Only tested:**

- That the page shows what the proved functions say. site/src/agreement.tests reads back the drawn weights for all 144 combinations of empty vehicle, truck, end and dollies. It also reads back the buttons, captions, verdict, pictures, the table's first page and the cards for generated plans, and through 30 random lessons, with cargo and without, and with trucks going out and coming back.
- That the other 15 rules refuse no more than their wording says.
- That Training assumptions gives every figure behind the weights, the headroom and the time. A test works them out from its tables alone, for every vehicle and rig, with no cargo and with five kinds.
- The time on scene, by which "quickest" is judged, and the order of rigs that tie, which the ticks don't change.
- That a reason's wording, too, holds for every rig that its lead-in allows.
- Which reason comes first, and so which part of the situation a caption names. So is where the words blame cargo, or a truck's being out.
- That picking a puzzle leaves the ticks, and shows as picked.
- That the rest of the situation and the compared rigs come back from the address, and that older links and notes still open.
- That a sheet is for the situation on the screen and the rig whose button you pressed, even after a link that was refused, and that closing it changes nothing.
- That a link to the sheet of a rig that doesn't work says so.
- That a note is kept, shows only on the sheet that it was written on or copied to, and is never changed by writing another.
- Which note is the last. A plain model checks that through random edits, erasures and closings.
- That a sheet with a one-line note fits one page of Letter or A4. It's tried on 26 sheets, most of them wordy, in Chromium. Seven have cargo, and four have trucks out. A longer note can run onto a second page.
- That a figure stays on one line with its units. Those in your own note are left as you typed them.
- The sentences, the sheet's advice about other options, and where things are drawn.

**Checked at run time:** a link with any part that can't be read is refused whole, and the first puzzle is shown in its place.

## What the brief left open

- Picking a puzzle is a change of situation, so it keeps your choices too. Only those in a clash turn red, and change only when you press a button that says how.
- If the situation alone rules an option out, its caption gives the chief cause there, or one of them if they tie. Pressing it gives the rest. If no rig at all can do the job, no caption singles out a cause.
- On a flatbed, the lifting end is the one that goes up the deck first.
- Dollies that aren't needed are workable, and only slower. Skates that aren't needed are ruled out.
- Skates that are tried with no winching are drawn at the scene in red, and change no figure. The ring is on the one at the lifted end, if there's one there.
- The weights are static. A wheel-lift takes just the lifted axle's weight, dollies count when they're fitted, and skates weigh nothing.
- Unless it follows a reason about a lift's height, a box that's too tall for a drag has the last line of the reasons to itself. That line cites no rule, since those above it are enough.
- A reason or a "Never here" blames cargo only where the empty vehicle would keep that rule. A reason then starts "Because of the load" or "Because of the box". If cargo only adds to a figure that was too much anyway, it starts "With". A caption blames cargo when the option would be available without it.
- The lifting ends' captions give the laden axles until you choose "Unload it first".
- The load's place is remembered while there's no load, and picking a puzzle resets it to the cabin.
- A compared rig that unloads keeps "cargo unloaded" in its name once the cargo has gone, so that it can be told from its twin.
- A load is drawn just where the sums put it, so a hitch carrier overlaps a long tail. An unloaded box rides on the truck. On the flatbed, unloaded cargo is drawn in a rack under the deck.
- A printed sheet with cargo is wider than one without, and its pictures are a tenth smaller. One with trucks out has slightly smaller gaps.
- Being out is rule 21 in Training assumptions, so that it's cited and drawn in red as any other reason is.
- A chosen truck that goes out stays chosen and turns red, with fixes, and a press clears it. Its compared rigs stay too, and its sheets and their notes come back when it does.
- An option that only a missing truck could use is "Ruled out by the Terrier being out", or by one such truck if there are several, unless the cargo is to blame as well. A sheet says "Not today", and names them all. An option that would be ruled out anyway cites the rules that it would with every truck in.
- If only trucks that are out could do the job, the headline is "No truck that's in can do the job".
- A compared rig that stops working stays, and says why. It can't be chosen or made into a sheet.
- The page is always light, like the newspaper that it imitates.

## The code

| In site/src | What's there |
|-|-|
| towing/ | The fleet, the cargo, the rules, the search and the blame, with their claims. It has no vars or views. |
| words/ | The sentences: stories, objections and their lead-ins, the sheet's answers, the diagram's notes, the rulebook and the sums |
| drawing/ | The side views and their annotations |
| views/ | The controls, the table, the comparison and the sheet |
| lesson.stet, link.stet | The page's state, and how it's kept in the address |
| sheet_notes.stet | The trainer's notes, and how the browser keeps them |
| cargo.tests, trucks_out.tests | Whole lessons about cargo and about trucks that are out, with figures worked out by hand |
| agreement.tests, readback.tests | The tests that hold the page to the proved functions |

It uses Stet's look, icons, extra/data_table, and the dialog and tabs widgets. It leaves these parts, which might have fit:

- **tooltips,** since a reason has to show on a touch screen, and stay while the diagram is read.
- **toasts,** since a clash has to stay until it's dealt with.
- **menus,** since the settings are plain selects.
- **extra/zoomable,** since zooming would part each line from its note. On a phone the notes become a numbered list.
- **extra/undo,** since Back does that.
- **extra/data_table for the side-by-side cards,** since each rig there is a column with pictures, and not a row.
