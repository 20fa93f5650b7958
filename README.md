# Weekly Pill Box Filler

A web page that guides you through filling a weekly pill organizer, one bottle at a time. It follows
half tablets, alternate days, chosen weekdays and tapers, and shows where a short bottle runs out.
There's no server. Every tap is saved in your browser, so an interruption doesn't lose your place.

It follows the directions that you enter, and doesn't check that they're right or safe. It's written
in Stet, whose pages are experimental, and it has only been tried in Chromium.

## Using it

1. **Bottles.** Copy each label and count its tablets, or choose "Try an example". Pick the week, and
   match the picture to your own box.
2. **Fill.** Open a bottle, and its compartments light up. Press "It's in" (or Enter) after each dose,
   or tap them in any order. Close that bottle, and go on to the next.
3. **Count.** Check the pieces in each compartment, a day at a time.
4. **Refills.** Copy or print what to get, and by when. Enter the refill when it comes. The top-up
   lights just the gaps, and asks you to count just those again.

## Choices that the brief left open

- **A short bottle gives whole doses only,** since part of a dose would be a different dose. It stops
  at the first one that it can't give, even if a smaller one later would fit, and keeps the remainder.
- **A gap whose day has passed is never filled or moved.** It stays marked until you start another
  week. The page doesn't know which of today's doses are behind you, so it lets you pass over those.
- **Alternate days count from the step's starting date,** so each week is the opposite of the last.
- **A recount or changed directions can call tablets back out of the box.** The page names the
  compartments, and waits for you to confirm.
- **There's one box at a time.** If you start another week early, the old box's coming gaps stay on
  the refill list until their dates pass, but topping those up isn't guided.
- **Quarter tablets are refused,** and never rounded. So are a dose of over 99 tablets, a count of over
  9,999, and a second bottle with the same name and strength.
- A week can start today, or up to 180 days ahead. While you fill and count, a second press within
  half a second is ignored.

## The rules, and how they're checked

The proofs cover the code in site/src/rules. No proof covers what's drawn.

| Rule | Proved | Only tested |
|-|-|-|
| The page follows the directions, and never suggests a different dose | Every dose that can still be placed is the one that the directions give, and it goes in whole or not at all. A day follows the step that's in force, or gets nothing. Alternating doses begin on the starting date, and change every day. | Reading what's typed, daily and weekday patterns, and matching a compartment to its date and time. |
| Tablets placed plus tablets left equal the starting count | That holds to the half tablet after every change, counting any refills and recounts. Placing and undoing never change the total. A new week starts with what was left, plus what's put back. | Which tablets a new week puts back. |
| A short bottle fills the earliest doses first | After a dose that's short, no later one is lit or in the box, whatever order you filled in. The shortfall is exactly enough to close the gaps that are still ahead. Once the week is told the date, no earlier day is lit. | Keeping up with the date. |
| Every gap stays marked | A compartment's gaps include every dose that's neither placed nor ready to be. No choice of rows leaves out one with a dose. | Drawing the marks, putting the refill list together, next week's needs, and carrying gaps over. |
| One bottle at a time | A bottle can't be opened while another is open, and placing a dose changes no other bottle. | The buttons, double clicks, reloads and a second tab. |
| The count is what went in | A compartment's whole and half pieces add up to what was placed, and halves of two medicines stay two pieces. | Asking for a new count after a change. |

## Working on it

    stet run --watch                # serves the page, with Node 22.15 or later
    stet prove --thorough           # proves the claims
    stet test --thorough --scripts  # runs the tests, some of them in Chromium
    stet release                    # writes the site to site/dist

In site/src, rules/ has no vars or views, and fill.stet is the place to start reading. state.stet
saves the week, and screens/, dialogs/ and parts/ draw it.

The page uses Stet's look, icons, dialogs, tabs, toasts and extra/data_table. It leaves these parts:

- extra/data_table for the box itself, which is a picture that has to keep its shape on a phone.
- extra/sortable, since any bottle can be picked from the shelf next.
- extra/undo, since an undo here means moving real tablets, so each one is named and confirmed.
- widgets/shortcuts, since the one big button keeps the focus, and Enter is the only key needed.
