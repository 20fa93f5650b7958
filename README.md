# Weekly Pill Box Filler

This web page guides you through filling a weekly pill organizer, one bottle at a time. It follows
half tablets, alternate days, chosen weekdays and tapers, and shows where a short bottle runs out.
There's no server. Every dose is saved in your browser, so an interruption doesn't lose your place.

It follows the directions that you enter, and doesn't check that they're right or safe.

To start it, you need Stet, and Node 22.15 or later. Run this, and open the address that it prints:

    stet run --watch

## Filling a box

This example has four made-up medicines, and the dates that you'd see on Monday, March 1, 2027.

1. Choose **Try an example**. The Bottles step lists the four labels, beside the box for Mar 7 to
   Mar 13. Fictatin "Runs out before Thursday bedtime, 3 tablets short."
2. Choose **Fill the box**, and then **Open the bottle**. Samplamine's 14 compartments light up, and
   the page says "Put 1 tablet in Sunday morning".
3. Press **It's in**, or Enter, after each dose. When the page says "It should now hold 26 tablets",
   choose **Close the bottle**. Fill from the other three in the same way.
4. Choose **Count the compartments**. Sunday's list begins with "Morning: 4 whole". Press **These
   match** for each of the seven days, and the page says "Counted, with 3 gaps". Those are the three
   doses that Fictatin couldn't give.
5. Choose **See the refill list**. It looks ahead to your next sitting, when you'll fill the
   following week's box, and has two orders to copy or print:
   - Fictatin: "Get at least 3 tablets before Thursday bedtime, Mar 11, or 10 to cover the next
     sitting too."
   - Demoxin: "Get at least 3 tablets before Sunday, Mar 14."

For your own medicines, choose **Remove all bottles** on the Bottles step, and add each from its
label. There you also pick the week and the number of boxes, and match the picture to your own box.
When a refill comes, enter it on the refill list. The page then tops up the box, and has you count
just the compartments that changed.

## Words that are used here

- A **sitting** is the 1 to 6 boxes that you fill together. They run on from the first day that you
  choose. The **next sitting** is as many boxes again, straight after them.
- A **kept box** is one from an earlier sitting that's still in use when you start another week.
- A **plan** is a sitting that's dropped, and not kept, when you start another week. That only
  happens if you haven't begun it.
- A dose is **placed** once you've ticked it off, and **lit** while the bottle can give it.
- A **gap** is a dose that's neither, because the bottle runs out first or the dose is closed.
- You **pass over** one of today's doses by choosing "Its time has passed", since the page can't
  know which of them are behind you. That closes the dose, and the same bottle's earlier ones.
- A dose is also **closed** once its day is over. One that isn't closed is a **coming** dose.
- The page **calls back** a dose when it asks you to return it from the box to its bottle.
- An **old save** is from a version of the page that had no whole record of its kept boxes.

## What is proved

These rules are proved for every input, across all the boxes, so long as the sums fit in 64 bits.
The forms keep them far below that.

**The page follows the directions.** Each coming dose is the one that the directions give for that
day and time, and it goes in whole or not at all. A day follows the step that's in force, and gets
nothing outside the course. Daily and weekday doses fall on their days, and alternating ones count
from their starting date. Adding or editing a bottle changes no other. The days run in order from
your leftmost lid.

**Tablets placed plus tablets left equal the starting count,** to the half tablet, allowing for
refills, recounts and spills. A count or a refill goes in full to the bottle named, and nothing else
adds a tablet. Placing, undoing, changed directions and the number of boxes never change the total.

**One bottle is open at a time.** A bottle opens just when no other is open. Placing and undoing
work on that bottle alone, and on one compartment. No other change ticks a dose off, or opens a
bottle.

**A short bottle fills the earliest doses first.** A waiting dose is lit just when the bottle covers
it and all that wait before it. After one that's short, no later dose is lit or in a box, even a
smaller one, unless an old save had placed it out of turn. The amount that a bottle is short by is
just enough to close its coming gaps. Changed directions call back each dose that differs. Any other
dose that an edit, a recount or a spill calls back is one that's then short.

**Every gap stays marked.** No gap is left out of a compartment's list. No choice of rows leaves out
one that has a dose, and a box that's filled and has no gaps lacks no dose. You can look at the box
for every coming day of the sitting or a kept box.

**What's closed stays as it was.** The date closes every day before today, and no other. Until you
start a week, nothing changes a closed dose, or whether it was placed. A dose that you passed over
stays closed even then. The page finds that the date has gone back just if the date has closed today
or a later day, or a dose after today was passed over.

**The count is what went in.** A compartment's pieces add up to what was placed, and halves of two
medicines stay two pieces. If a bottle's dose goes into a counted compartment or comes out, and its
day isn't over, it needs a new count, even if the same dose is put back.

**A spill writes off just what the compartment held, for good.** A compartment can be spilled just
if it holds a tablet, its day isn't over, and no bottle's dose was passed over at that time or
later. It's then empty, and needs a count. No other change writes anything off.

**Starting a week fills no day twice.** It calls back exactly the doses that were placed for its
first day or later, in any box, even if a wrong date had closed them. The exception is a dose in the
new sitting's days that went in before one of the same bottle's that you passed over. The new boxes
hold nothing else, and every other dose from today on stays in its compartment.

**A sitting that has a tablet in it is kept.** So is one that changed directions or a spill have
just emptied, or that has coming gaps and nothing lit. Its coming days stay kept whichever weeks you
choose, unless you drop the box that's on them.

**Raising the number of boxes adds empty ones, and lowering it drops the last ones** and calls back
their tablets. The boxes that stay keep their tablets and their counts. The change is refused just
if the sitting is over, or it would drop a box whose first day has come or that has a dose passed
over. The number carries on to later weeks.

**An order is just enough.** Its larger or only amount is the fewest whole tablets that cover every
coming dose through the next sitting, and a bottle that isn't listed covers them already. Its
smaller amount is the fewest that close these boxes' coming gaps. It's due at the first of those
gaps, or else on the next sitting's first day, and the soonest day comes first. Once the last box is
over, there's no order and no all-clear until you start a week.

**A slip never shows a dose as in when it isn't.** A slip is a printed sheet for whoever takes the
tablets in one box. Every dose has a line, with its own amount. It's marked as in just if it was
placed and its day isn't over, and as missing just if it wasn't placed, even if it's lit. The number
that's missing is 0 just when the box lacks none.

**A bottle from an old save keeps its count,** and its doses for the chosen week. That save's kept
boxes are marked as in doubt, and starting a week marks no others. A coming day stays in doubt
unless a sitting has taken it over.

**The page asks first.** Undoing, passing over, writing off and removing bottles each wait for a
yes. Every recount, edit and change in the number of boxes goes through the check for tablets to
call back. Ticking off and starting a week go through the check that the box is as it was shown.
Those two, confirming a count and every yes go through the check for haste. These proofs rest on
Stet's experimental model of a page.

## What is only tested

No proof covers what's drawn or typed, or that a form or a button passes on the right bottle and
number. Page tests check those, and they and the other tests check:

- that the checks for tablets to call back, for a changed box and for haste work, and that each
  question names what then happens;
- that a reload or a second tab loses nothing, and that the date is read each minute and at each
  change;
- that following an order really fills the next sitting once you start it;
- that removing a bottle makes its compartments need a new count;
- that every bottle in an old save is brought over, with what's in its kept boxes;
- the other rules, below.

Two tests make random moves, under wrong dates too. One compares the rules with a plain model. The
other follows real boxes, and looks for harm, such as a doubled dose, a lost tablet or an unmarked
gap. That each slip begins a new sheet was only checked by hand.

A save is checked each time that it's read. If its counts don't add up, a coming dose doesn't match
its directions, or two bottles share an id, it's refused, and the page says so.

## The other rules

### Bottles and weeks

- Quarter tablets are refused, and never rounded. So are a dose of over 99 tablets, a count of over
  9,999, and a second bottle with the same name and strength.
- The number of boxes is 1 at first, and in saves that have none. "Remove all bottles" keeps it, as
  it keeps their shape.
- A week can start today, or up to 180 days ahead. Once a tablet is in, the form offers the day
  after the last box. It lists the tablets to put back, and asks no separate question.
- A sitting is kept or dropped as a whole. It's also kept if a dose in it was passed over or a
  compartment was counted, and an emptied one is still kept after later changes. Any other is a
  plan.
- Each box but the last is put away once its last day is over. Until then, every step covers it, and
  its gaps stay marked. A closed gap is never moved to another day.
- A kept box's days that a new week emptied go back to it if you then skip them, unless something
  was done in the new box. Till then, they aren't shown or ordered for as part of the kept box.
- Days that no box covers get no gaps and no orders. Those are the days before the first week, any
  that you skip, and a dropped box's days, even if a kept box once had them.
- Days that a wrong date on the device closed stay closed, since the page can't know which date was
  true. While any is still to come, the page says that the date has gone back, shows its box, and
  doesn't call the week over. Starting a week opens them again, from its first day on.

### Filling and counting

- A bottle serves the kept boxes and the whole sitting in date order, at one opening. You can also
  tap its lit compartments in any order. "I've filled all the lit ones" covers just the box that's
  showing.
- Filling is only called a top-up if the bottle's next dose goes into a box that already holds some
  of its tablets, or into a compartment that has been counted.
- With several boxes, each is named by the days that it still has, such as "Mar 7 to Mar 11", and a
  sentence about several says "the 4 boxes from Mar 7 to Apr 3". A blue notice says to go to a box,
  until you've filled or counted something in it. On a phone, a box's tab has just its first day and
  its gaps, and up to twelve take two rows.
- A box can be counted as soon as it's filled, even if another isn't. Choose a compartment in the
  picture to list its day. While some of that day's compartments are waiting to be counted, only
  those are listed.
- A listed compartment that can be spilled has "It spilled", counted or not. Its doses are then
  filled again as usual, or are gaps.
- The table of tablets starts afresh with each week, from what's in the bottle and the kept boxes.
  It shows each name whole. It has a "Spilled" column while there are any, which recounts don't
  change.

### Questions and presses

- A recount, an edit or a spill that leaves a bottle short calls back as few of its latest doses as
  it can, from any box. Those aren't written off.
- A change that takes tablets out asks a single question. It names the compartments to empty, or for
  dropped boxes, each medicine's tablets by box. For a spill, it also gives the date, and each
  medicine and amount. A long question opens at its title, and scrolls behind its buttons.
- A yes only holds for the boxes as they were when you were asked. If midnight or another tab has
  changed them, nothing is saved, and the page says so. The same goes for ticking a dose off or
  starting a week just after midnight.
- For half a second after any press, by mouse, touch or keys, a second press can't tick off a dose,
  confirm a count, give a yes, or use the big button or "Start this week". After a hasty yes, the
  question is asked again. Typing, Tab and a press that was ignored don't start the wait, and a held
  Enter is one press.
- Enter does what the big button says, once you've used a compartment or answered its question. To
  use another compartment by the keys, tab to it.

### Orders and slips

- A bottle has one order for all the boxes. Only orders are rounded, and two amounts that then agree
  are given as one. A card with over seven doses sums them up by box.
- Slips are printed from the Refills step, one to a sheet. A slip lists the medicines that have a
  dose in its box, with the days in the order of your lids. A dose for a day that's over is in
  parentheses, since it has probably been taken. The type shrinks from 12 points to 6 to fit the
  sheet, which holds about 20 medicines that are taken twice a day. A longer slip runs on to
  another.

### Old saves

- An old save has no first days for its kept boxes. They're taken to lie whole weeks from the chosen
  one, each from its first saved dose or gap to its last, even if a day between was skipped. A dose
  in one is taken to match the directions.
- A box that's in doubt may hold doses that weren't saved. Wherever the page asks for a dose in one,
  it says to look first, and if the dose is there, to tick it off and recount the bottle. Its slip
  says that a missing dose may already be in. If a new week takes over its days, the form says to
  look there for tablets to put back, and the new box has no warning.
- Doses that an old save placed out of turn stay in until a recount or an edit calls them back,
  which a spill in another compartment doesn't. The gaps before them are first in line for a refill.

## Limits

- The page can't see the box, so it only knows what you tick off.
- Stet's pages are experimental, and this one has only been tried in Chromium.
- A dose that was passed over under a wrong date stays closed. Pass over Mar 10's dose and put the
  date back to Mar 2, and that bottle stays closed through Mar 10, with its gaps marked and the
  notice up. The only way round is to remove the bottle and enter it again.
- Passing over one bottle's dose keeps no other bottle's in. A week that starts today calls back the
  other bottles' doses for today, and lights them again.
- A gap can't be passed over, so one from earlier today can hold back tonight's dose.
- A dose that was taken today is listed as missing if its directions change and you pass it over.
- A box that was forgotten by starting a week under a wrong date can't be recovered. Its days can be
  lit again with no warning, so empty it and recount first.
- A short week that's dropped as a plan takes its gaps with it, with no warning. That can be one
  that a recount or an undo has emptied.
- A spill calls back later doses even when they won't replace it, so one gap can become several.
- After a spill, that day's other counted compartments lose "It spilled" until you've counted the
  one that spilled.
- An old save that a later version has already brought over may have no warning to look first. Nor
  can the page warn about a kept box, or days of one, that such a save had no record of.
- A tab that's left open from before an update can save over newer work, so close or reload it. A
  version from before sittings or spills can't read a save that has several boxes to a sitting, or
  spilled tablets.
- A browser that's killed can forget the leftmost lid, if you chose it in the last minute or so. The
  doses are kept, so go by the names on the lids.
- In high contrast, no compartment lights up, and the chosen box's tab and the open bottle's name on
  the shelf can't be read. The numbers, the gaps and the written instruction still show.

## Working on it

    stet prove --thorough           # proves the claims
    stet test --thorough --scripts  # runs the tests, some of them in Chromium
    stet release                    # writes the site to site/dist

The code is in site/src. Its folder rules/ has no vars or views, and holds most of the claims. Read
these first:

- rules/fill.stet keeps one bottle's account, and rules/span.stet says which box each day is in.
- rules/cabinet.stet holds all the boxes and bottles. rules/cabinet/ has a part of it for each job,
  such as starting a week or saving.
- state.stet saves each change, presses.stet checks presses for haste, and routine.stet acts on a
  dose.
- app.stet has the claims about what the page asks, and screens/, dialogs/ and parts/ draw it.

The page tests share steps.tests, and readme.tests runs the example above. rules/model.tests,
rules/boxes.tests and the spec functions stay apart from the code that they check, however alike
they look.

The page uses Stet's look, icons, dialogs, tabs, toasts and extra/data_table. It leaves these parts:

- extra/data_table for the box, which is a picture that has to keep its shape on a phone, and for a
  slip, whose columns follow the lids and whose every row has to be drawn to be printed.
- extra/sortable, since any bottle can be picked from the shelf next.
- extra/undo, since an undo here means moving real tablets, so each one is named and confirmed.
- widgets/shortcuts, since the one big button keeps the focus, and Enter is the only key needed.
