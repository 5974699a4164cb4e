# Rigging the Right Tow

A page for someone who trains tow drivers. Set up a stranded vehicle, rig a tow for it, and see in an annotated side view why each choice rules others out. **The fleet, vehicles, puzzles and rules are invented training assumptions,** and aren't advice for a real tow.

It's written in Stet, whose pages are experimental, and has been tried only in Chromium. It has no server.

    stet run --watch    # serves it on port 8080, and needs Node 22.15 or later
    stet test           # a few of the tests need Chromium
    stet prove
    stet release        # writes the site to site/dist

## Using it

1. Pick a puzzle, or set the vehicle, damage and access yourself.
2. Choose the truck, lifting end, dollies, skates and winching, in any order. Press a choice again to clear it. Until all five are made, the quickest rig that has your choices is drawn.
3. Press a ruled-out option to see why. The diagram draws the attempt, with what goes wrong in red.
4. Tick **Compare** in the table to put rigs side by side.
5. Press **Teaching sheet** to print one, with a note of your own.

The situation, choices and comparison are in the address, so Back undoes a step and a bookmark keeps a lesson. The note isn't, and lasts until a reload.

## The rules that it keeps

These are proved of the code in site/src/towing, for every situation and any choices.

- **An option is available exactly when some complete, workable rig includes it,** along with your choices in the other four rows. A rig is workable if it breaks none of the 19 rules at the foot of the page. Only a change of situation can take you from choices that work to choices that don't.
- **A blocked option names the choices responsible.** Each group of choices that's blamed is one that you made, rules the option out, and has no choice to spare. No group is missed. Clearing them all frees the option, unless the situation alone rules it out. The rules that are cited stop every rig that has the option and the group.
- **Changing the situation never swaps your equipment,** or changes the rigs being compared.
- **The weights on all wheels add up to the whole rig,** to the pound, even for a rig that doesn't work. None is negative, and a hanging load lightens the steering axle by the law of the lever.
- **A workable rig** never trails driven or damaged wheels on the road, and keeps at least half of the steering axle's weight. If its truck goes under a roof, the heights worked out for the truck and the loaded vehicle are both lower than that roof.

The proofs are about calls that return, and don't show that the page never panics.

**Only tested:** that each towing rule does what its wording says; heights, times, and how a deck's load is shared between the axles; which of your choices are marked as clashing, and the fixes that are offered; that a plan comes back unchanged from the address; and all that the page itself does, including its controls, words, drawings and printed sheet.

## What the brief left open

- Picking a puzzle is a change of situation, so it keeps your choices too. Those that stop working turn red, and change only when you press a button that says how.
- If the situation alone rules an option out, its caption gives the chief cause there. Pressing it gives the rest.
- On a flatbed, the lifting end is the one that goes up the deck first.
- Dollies that aren't needed are workable, and only slower. Skates that aren't needed are ruled out.
- The weights are static. A wheel-lift takes just the lifted axle's weight, dollies count when they're fitted, and skates weigh nothing.
- A compared rig that stops working stays, and says why. It can't be chosen or made into a sheet.
- The page is always light, like the newspaper that it imitates.

## The code

| In site/src | What's there |
|-|-|
| towing/ | The fleet, the rules, the search and the blame, with their claims. It has no vars or views. |
| words/ | The sentences: stories, objections, notes and the rulebook |
| drawing/ | The side views and their annotations |
| views/ | The controls, the table, the comparison and the sheet |
| lesson.stet, link.stet | The page's state, and how it's kept in the address |

It uses Stet's look, icons, extra/data_table, and the dialog and tabs widgets. It leaves these parts, which might have fit:

- **tooltips,** since a reason has to show on a touch screen, and stay while the diagram is read.
- **toasts,** since a clash has to stay until it's dealt with.
- **menus,** since the settings are plain selects.
- **extra/zoomable,** since zooming would part each line from its note. On a phone the notes become a numbered list.
- **extra/undo,** since Back does that.
- **extra/data_table for the side-by-side cards,** since each rig there is a column with pictures, and not a row.
