# Weekly Pill Box Filler

A web page that guides you through filling a weekly pill organizer, one bottle at a time. It follows
half tablets, alternate days, chosen weekdays and tapers, and shows where a short bottle runs out.
There's no server. Every tap is saved in your browser, so an interruption doesn't lose your place.

It follows the directions that you enter, and doesn't check that they're right or safe. It's written
in Stet, whose pages are experimental, and it has only been tried in Chromium.

## Using it

1. **Bottles.** Copy each label and count its tablets, or choose "Try an example". Pick the week, and
   match the picture to your own box.
2. **Fill.** Open a bottle, and its compartments light up. Press "It's in" (or Enter) after each dose,
   or tap them in any order. Close that bottle, and go on to the next.
3. **Count.** Check the pieces in each compartment, a day at a time.
4. **Refills.** Copy or print what to get, and by when. Enter the refill when it comes. The top-up
   lights just the gaps, and asks you to count just those again.

## Questions for the owner

- **Should the previous box get a guided top-up?** Once the next week is started, its gaps and any
  changed doses are seen to by hand. The page holds no tablets back for them and can't tick them off,
  so a gap stays listed after it's filled, and the count is wrong until a recount. The alternative is
  to keep two boxes going.

## Choices that the brief left open

- **A short bottle gives whole doses only,** since part of a dose would be a different dose. It stops
  at the first one that it can't give, even if a smaller one later would fit, and keeps the remainder.
- **A gap whose day has passed is never filled or moved.** It stays marked until you start another
  week. The page doesn't know which of today's doses are behind you, so it lets you pass over those.
  It won't ask for them again, whichever week you choose.
- **Alternate days count from the step's starting date,** so each week is the opposite of the last.
- **A recount or changed directions can call tablets back out of the box.** The page names the
  compartments, and waits for you to confirm. A recount calls back as few as it can. Changed
  directions call back the doses that differ, and then as few of the latest as a recount would. If
  they differ for a box that you've moved on from, the page names the day, and you change it by hand.
- **A yes only holds for the box that it was asked about.** If midnight or another tab changes the
  week while you're asked to undo, call back, pass over or remove something, that isn't saved, and
  the page says so. The same goes for ticking a dose off or starting a week just after midnight.
- **Starting a week calls back every tablet that was placed for its first day or later,** even from a
  box that you've already moved on from, so no day is filled twice.
- **There's one box at a time.** If you start another week early, the old box's coming gaps stay on
  the refill list until their dates pass, but topping those up isn't guided. If the directions stop
  giving such a dose, its gap stays listed without an amount. Gaps from the new first day on, and the
  doses that were called back, are listed only if you then skip those days. A week that could be
  filled is only a plan, and leaves no gaps, while nothing in it is placed, passed over or counted.
- **Once the chosen week is over, the refill list says to start a week first.** It gives no order and
  no all-clear.
- **Quarter tablets are refused,** and never rounded. So are a dose of over 99 tablets, a count of over
  9,999, and a second bottle with the same name and strength.
- **Days that no box has covered get no gaps,** and aren't on the refill list. Those are the days
  before the first week, and any that are skipped between two. The owner has settled this.
- **While you fill and count, a second press within half a second is ignored,** even on another
  compartment, so that a shaky finger can't tick off an empty one. The owner has settled this too.
- A week can start today, or up to 180 days ahead.

## The rules, and how they're checked

The proofs cover the code in site/src/rules, and which changes wait for a yes. No proof covers what's
drawn, or that a form or a button passes on the right bottle and number. Page tests check those.

### The page follows the directions, and never suggests a different dose

- **Proved:** Every dose that can still be placed is the one that the directions give for that day
  and time, and it goes in whole or not at all. A day follows the step that's in force, and gets
  nothing before the course or after it. Daily and weekday doses fall on their days. Alternating doses
  begin on the starting date, and change every day. Adding or editing a bottle gives the directions to
  that bottle, and changes no other. The days are put in order from the lid that you chose.
- **Only tested:** Reading what's typed, refusing a second bottle with the same label, and leaving out
  the amount of an old box's gap once its directions have changed.

### Tablets placed plus tablets left equal the starting count

- **Proved:** That holds to the half tablet after every change, counting any refills and recounts.
  Placing, undoing and changed directions never change the total. A first count, a refill or a recount
  goes in full to the bottle named, and changes no other. A new week's box is empty, and each bottle
  holds what was left plus what's put back. The box being left gives back what was placed for the new
  first day or later and hasn't passed. Within a week, nothing changes a past dose, or whether it was
  placed.
- **Only tested:** The table of tablets, what earlier boxes give back, and telling you what to put
  back for a new week.

### A short bottle fills the earliest doses first

- **Proved, within one week:** A dose that's waiting is lit just when the bottle covers it and all
  that wait before it. After a dose that's short, no later one is lit or in the box, whatever order
  you filled in. A recount only calls back doses that are then short. Changed directions call back
  nothing before the first dose that differs. The shortfall is exactly enough to close the gaps that
  are still ahead. Telling the week the date closes every earlier day, and no other.
- **Only tested:** Keeping up with the date, which is read each minute and at each change.
- **Not enforced:** No tablets are held back for the previous box's gaps. The page says to fill those
  first, on the refill list and before it opens the bottle.

### Every gap stays marked

- **Proved:** A compartment's gaps include every dose that's neither placed nor ready to be. No choice
  of rows leaves out one with a dose. A box that's filled and has no gaps lacks no dose. The refill
  list has just the bottles that won't last through next week, soonest day first, with exactly what
  they lack, and a date no later than any dose that's short this week. When you leave a box that has a
  tablet in it, or that nothing could go into, each dose still ahead that it lacks or gives back is
  carried over, and none is made up. Those are kept until they pass, or a box is begun for their days.
- **Only tested:** Drawing the marks, the exact date that a refill is needed by, and the gaps that
  are made by calling doses back from a box before the last.

### One bottle at a time

- **Proved:** A bottle opens just when no other is open. Placing and undoing work on the open bottle
  alone, and on one compartment. No other change ticks a dose off, or opens a bottle.
- **Only tested:** The buttons, double clicks, reloads and a second tab.

### The count is what went in

- **Proved:** A compartment's whole and half pieces add up to what was placed, and halves of two
  medicines stay two pieces. If a bottle's dose goes into a counted compartment or comes out, and its
  day hasn't passed, it needs a new count, even if the same dose is then put back.
- **Only tested:** Going through the days, and asking for just the counts that are needed.

### The page asks first

- **Proved:** No handler undoes a dose, passes one over or removes bottles without a yes. Every recount
  and edit is first cleared by dialogs/take_out.stet. No dose is ticked off and no week started without
  the check that the box is as it was shown. These proofs rest on Stet's experimental model of a page.
- **Only tested:** That take_out asks when tablets have to move in this box or the previous one, what
  each question says, and refusing a yes or a tap that's out of date.

### Other checks

- **Checked at run time:** A saved week is refused as it's read if its counts don't add up, a coming
  dose doesn't match its directions, or two bottles share an id. The page then says so.
- **Tested against a model:** rules/model.tests makes random moves on the real week and on a plain one,
  and compares their doses, counts, refills and gaps after each. rules/boxes.tests follows real boxes
  through random weeks, and looks for a doubled dose, a lost tablet or a gap that isn't listed.
- The claims about totals and dates assume that the sums fit in 64 bits. The forms' limits keep them
  far below that.

## Working on it

    stet run --watch                # serves the page, with Node 22.15 or later
    stet prove --thorough           # proves the claims
    stet test --thorough --scripts  # runs the tests, some of them in Chromium
    stet release                    # writes the site to site/dist

In site/src, rules/ has no vars or views, and fill.stet is the place to start reading. state.stet
saves the week, and screens/, dialogs/ and parts/ draw it.

The page uses Stet's look, icons, dialogs, tabs, toasts and extra/data_table. It leaves these parts:

- extra/data_table for the box itself, which is a picture that has to keep its shape on a phone.
- extra/sortable, since any bottle can be picked from the shelf next.
- extra/undo, since an undo here means moving real tablets, so each one is named and confirmed.
- widgets/shortcuts, since the one big button keeps the focus, and Enter is the only key needed.
