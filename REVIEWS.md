# Reviews

## 2027-01-08, of commit 210632f

One bug was found. It needs a damaged link, and loses no notes.

### Bug: after a refused link, "Teaching sheet" opens nothing, or another vehicle's sheet

Each link below is refused, as it should be, and the page shows The low garage with "Terrier, rear end first, heavy dollies" drawn. Open one, and press **Teaching sheet** before anything else.

**The right answer** is that rig's sheet for The low garage, every time. It's what is on the screen, and README.md says that a link is refused whole and that the button gives a sheet to print.

| Link | What the page did |
|-|-|
| `/?job=hatchback.street.84.clear.wide.town&rig=any.any.any.any.any&sheet=mule.front.without.without.withou` (the sheet's rig is misspelled) | The warning went, and it opened **"The hatchback and the Terrier garage wrecker"**, rear end on heavy dollies. That's the refused link's job with the wagon's rig, a sheet that nobody asked for. |
| `/?job=pickup.street.84.clear.wide.town.flat&rig=any.any.any.any.any&sheet=mule.rear` | The warning went, the situation changed to the refused link's pickup, and no sheet opened. |
| `/?job=minivan.garage.96.nose_in.narrow.town&cargo=600.trunk.10&out=yak&rig=any.any.any.any.any&compare=` (the ticket's Yak) | Nothing, and nothing on a second press. The button worked once a choice had been made. |
| `/?job=wagon.garage.84.nose_in.narrow.town.brake&cargo=&out=&rig=any.any.any.any.any&compare=.` (a good link, pasted with its sentence's period) | Nothing. |

### For the owner to decide

1. **Should every reason about a tall box give the drag's roof?** In The low garage, choose "Leave it aboard", add a 24 in box, and press "No winching". The reason gives only the lift's 8 ft 11 in, as do the diagram's red note and a compared lift's card. That's true of a lift, and the ticket asks for no more. But README.md's "Cargo" promises the drag's 7 ft 9 in wherever a reason gives a lift's height, so either the page or that sentence should change.
2. **Should the reasons always say that a box won't clear?** Open `/?job=pickup.garage.94.clear.narrow.highway.brake.park&cargo=950.trunk.24&rig=any.any.any.any.any`, and press "Leave it aboard". The pickup and box stand 8 ft 3 in under a roof of 7 ft 10 in, yet the reasons are just the load and the lane. Only the diagram mentions the roof, and it gives the lift's 9 ft 2 in, where a drag needs 8 ft 6 in. It's rare: one of the 32,000 situations below, among those in which some rig works.
3. **Should the diagram, too, say only that a truck is out?** In The low garage, tick the Ox and press it. The reason is just "The Ox is out on a call", but the red note under it starts "Fit the lane. The Ox is too wide for the lane."
4. **Is a link with `out` twice damaged?** `&out=mule&out=yak` opens with the Mule out and no warning. The page never writes such a link.

### What was tried, and held

- **Which rigs work.** In 32,000 random situations, with cargo and trucks out, the rigs and their order matched a separate model in Python. Nothing panicked in the captions, the reasons or the answers of 55,000 sheets, and I read each form of "Never here" that came up. An option that's ruled out anyway cited the same rules with trucks out as with all in.
- **Printing.** 880 of the wordiest of those sheets, with and without cargo and trucks out, and with a one-line note, each made one PDF page of Letter and of A4 in Chromium. The tallest was 926 px of 960.
- **The built page, in Chromium.** Back after ticks and slider drags, closing a sheet twice, sorting the table and shrinking it from its last page, 102 rigs compared at once, and a phone's width.
- **Notes.** Odd characters, typing in the middle, two tabs, erasing and undoing, and copying in the last note after erasing another.
- **The claims,** against README.md. A slip planted in the situation form failed its proof, as it should. One that left the choices out of the address passed the claims about the page and its links, so README.md now says that this part is only tested.

## 2027-01-08, second review, of commit 003cd1a

The code is the same as in the review above, so its bug and questions are still open. This one looked elsewhere, and found one more bug. No sheet loses its note by it.

### Bug: erasing a note brings back words that she had deleted, as "my last note"

Start with no notes, and don't reload.

1. In The low garage, press **Teaching sheet**, and type "Use the heavy dollies. Sam got this wrong."
2. Backspace until it says "Use the heavy dollies.", and close the sheet.
3. Open that sheet again, and erase the note, all at once or a letter at a time. Close it.
4. Pick The heavyweight, open its sheet, and press **Copy in my last note**.

**The right answer** is "Use the heavy dollies." README.md says that the button copies in the last note that you wrote, and that "Erasing a note doesn't change which that is." It's what the button gives if step 3 is left out, or if the page is reloaded before it.

**The page** put "Use the heavy dollies. Sam got this wrong." on the sheet, under "From your trainer".

It can also give another sheet's note. Write "Use the heavy dollies." in The low garage, and then "Chock the wheels." in Over the edge. Back in The low garage, select the whole note, paste "Mind the roof." over it, and close the sheet. Then do steps 3 and 4. The button gave "Chock the wheels.", where it should give "Mind the roof.", as it does without step 3.

### For the owner to decide

1. **Should the drawing show skates that are tried with no winching?** In The low garage, choose "No winching", and press "Rear skates". The page says "The drawing shows the attempt", and a red ring marks the rear wheel, but no skates are drawn. The reason itself is right.
2. **Should a link to the sheet of a rig that doesn't work say so?** `/?job=wagon.garage.84.nose_in.narrow.town.brake&rig=any.any.any.any.any&compare=&sheet=mule.rear.heavy.without.without` opens The low garage with no sheet and no warning. The page never writes such a link, but a bookmark could become one if the rules change.

### What was tried, and held

All of it was on the released site in Chromium. The first two were checked against a separate model in Python.

- **Blame, and what the page shows of it.** After each of 2,990 random clicks, drags, key presses, Backs and Forwards, the blocked buttons, the choices blamed, the drawn weights, the cards, and the table as sorted, paged or narrowed all matched. No change of situation swapped a choice. Each of the 2,900 reasons shown had the right rule, and the right weight or roof, for every rig that its lead-in allows.
- **Whether a sheet's advice is true.** On 776 random sheets, each "That works too", "It works with" and "Not today" was right. What a "Never here" says of trucks, ends and dollies was true of every rig that it names, and no rig was left unanswered.
- **Notes when things go wrong.** They outlasted a restart and a killed browser. A reload straight after typing asks first. With storage blocked, the page warns, and the sheet still prints. Japanese input worked, and a note of 150 lines ran on to four pages.
- **A phone and a keyboard.** A touch drag of 400 moves was one step for Back, and Back undid a slider's arrow keys. With the processor six times slower, a sheet opened in half a second. Nothing scrolled sideways at 320 px, and a sheet opened at 390 px printed on one page.
- **The drawings** of 24 random rigs, read against their notes, and a sheet in dark mode.
