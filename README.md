# Weekly Pill Box Filler

A web page that guides you through filling a weekly pill organizer, one bottle at a time. It follows
half tablets, alternate days, chosen weekdays and tapers, and shows where a short bottle runs out.
There's no server. Every dose is saved in your browser, so an interruption doesn't lose your place.

It follows the directions that you enter, and doesn't check that they're right or safe. It's written
in Stet, whose pages are experimental, and it has only been tried in Chromium.

## Using it

1. **Bottles.** Copy each label and count its tablets, or choose "Try an example". Pick the week and
   how many boxes to fill, and match the picture to your own box.
2. **Fill.** Open a bottle, and its compartments light up. Press "It's in" (or Enter) after each dose,
   or tap them in any order. Close that bottle, and go on to the next.
3. **Count.** Check the pieces in each compartment, a day at a time. If one spills, write it off here.
4. **Refills.** Copy or print what to get, and by when. Enter the refill when it comes. The top-up
   lights just the gaps, and asks you to count just those again. You can print a slip for each box here.

You can start the next week while a box is still in use. That box is kept until its last day is over,
and every step covers it too.

### A sitting

- **You fill 1 to 6 boxes at a sitting.** They run on from the chosen week's first day. The number is 1
  at first and in older saves, and is remembered for later weeks.
- **Raising the number adds empty boxes, and lowering it drops the last ones,** whose days become
  uncovered. One question names their tablets by box, with a line for each medicine, and a yes returns
  those to their bottles. A box whose first day has come can't be dropped.
- **Each box but the last is put away once it's over.** When the last is over, the number can't change,
  and the refill list gives no order and no all-clear, until you start a week.
- **Once a tablet is in, the form for a new week offers the day after the last box.**
- **The refill list looks ahead to the next sitting,** which is as many boxes again, straight after
  these. A bottle with coming gaps is due before the first of them, and has a second amount that covers
  the next sitting too. One that only lacks tablets for the next sitting is due before its first day.
- **Orders are rounded up to whole tablets,** and nothing else is. Two amounts that then agree are
  given as one. A card with over seven doses sums them up by box.
- **A slip shows what's in one box,** on a sheet of its own, for whoever takes the tablets. It marks
  every dose that isn't in as missing, even one that's lit.

### A spill

- **On the Count step, each listed compartment that holds tablets has "It spilled",** in any box that's
  shown, counted or not. One whose time has passed has none: its day is over, or you passed over a dose
  of any medicine at that time or later.
- **Choose a compartment in the picture to list its day.** While some of that day's compartments are
  waiting to be counted, only those are listed, so count them first.
- **The page asks first,** and names the compartment, its date, and each medicine and amount.
- **A yes writes off all that it held.** Those tablets never go back into their bottles. Its doses are
  filled again by the usual routine, or are gaps, and it needs a new count.
- **The earliest doses still come first.** If a bottle can't replace its dose, and has later ones in a
  box, the same question calls back as few of the latest as it can. Those aren't written off. The owner
  has settled this.
- **The table of tablets has a column, "Spilled",** while there are any. Recounts don't change it.

### A wrong date

- **The page can't know which date was true,** so days that a later date closed stay closed. While any
  is still to come, the page says that the device's date has gone back, shows its box, and doesn't call
  the week over.
- **Starting a week calls back those days' tablets too,** from its first day on, and opens them again.

## Limits

- **A dose that was passed over under a wrong date stays closed.** Pass over Mar 10's dose, and then put
  the date back to Mar 2. That bottle stays closed through Mar 10, with its gaps marked, and the notice
  stays up. What went in before then stays in, unless the new sitting ends too soon to hold it. The only
  way round is to remove the bottle and enter it again.
- **Passing over one bottle's dose keeps no other bottle's in.** A week that starts today calls back the
  other bottles' doses for today, and lights them again.
- **A box that was forgotten by starting a week under a wrong date can't be recovered.** Its days can
  be lit again with no warning, so empty it and recount first.
- **An old save that a later version has already brought over** may have no warning to look first. Nor
  can the page warn about an earlier box, or days of one, that such a save had no record of.
- **A spill calls back later doses even when they won't replace it,** so one gap can become several.
- **A short week that's dropped as a plan takes its gaps with it,** with no warning. That can be one
  that a recount or an undo has emptied.
- **After a spill, that day's other counted compartments lose "It spilled"** until you've counted the
  one that spilled.
- **A tab that's left open from before an update can save over newer work,** such as a spill. Close or
  reload it.
- **A dose that was taken today is listed as missing** if its directions change and you pass it over.
- **A gap can't be passed over,** so one from earlier today can hold back tonight's dose.
- **A browser that's killed can forget the leftmost lid,** if you chose it in the last minute or so.
  The doses are kept, so go by the names on the lids.
- **In high contrast, no compartment lights up,** and the chosen box's tab and the open bottle's name on
  the shelf can't be read. The numbers, the gaps and the written instruction still show.

## Choices that the brief left open

- **A short bottle gives whole doses only,** since part of a dose would be a different dose. It stops
  at the first one that it can't give, even if a smaller one later would fit, and keeps the remainder.
- **A gap whose day has passed is never filled or moved.** It stays marked for as long as its box is
  shown. The page doesn't know which of today's doses are behind you, so it lets you pass over those.
  It won't ask for them again, whichever week you choose.
- **Alternate days count from the step's starting date,** so each week is the opposite of the last.
- **A recount or changed directions can call tablets back out of any box.** The page names the
  compartments, and waits for you to confirm. A recount calls back as few as it can. Changed
  directions call back the doses that differ, and then as few of the latest as a recount would.
- **A yes only holds for the box that it was asked about.** If midnight or another tab changes the
  week while you're asked to undo, call back, pass over, write off or remove something, that isn't
  saved, and the page says so. The same goes for ticking a dose off or starting a week just after
  midnight.
- **Starting a week calls back every tablet that was placed for its first day or later,** even from a
  box that you've already moved on from, so no day is filled twice. The exception is a dose that went in
  before one of the same bottle's that you passed over. It still counts as in, whichever weeks you choose.
- **A bottle serves the kept boxes and the whole sitting in date order,** at one opening, and has one
  order on the refill list for them all. "I've filled all the lit ones" covers just the box that's
  showing. A box can be counted as soon as it's filled, even if another isn't.
- **A sitting is kept, or dropped as a plan, as a whole.** It's a plan while nothing in it is placed,
  passed over or counted, unless it has coming gaps and nothing to fill them with. Once changed
  directions or a spill have taken a dose out of it, it's kept, even if that left it empty.
- **A first filling isn't called a top-up.** It's only a top-up if the bottle's next dose goes into a
  box that already holds some of its tablets, or into a compartment that has been counted.
- **Days that a new week emptied go back to their old box if you then skip them,** unless something
  was done in the new one. Till then, they aren't shown or ordered for as part of the old box. A
  dropped box's days stay uncovered, even if an older box once had them. The owner has settled that.
- **With several boxes, each is named by the days that it still has,** such as "Mar 7 to Mar 11". A
  blue notice says to go to a box, until you've filled or counted something in it. A sentence about
  several says "the 4 boxes from Mar 7 to Apr 3". On a phone, a box's tab has just its first day and
  its gaps, and up to twelve take two rows.
- **A slip lists the medicines that have a dose in its box,** with the days in the order of your lids.
  A dose for a day that has passed is in parentheses, since it has probably been taken. The type
  shrinks from 12 points to 6 to keep a slip on one sheet, which holds about 20 medicines that are
  taken twice a day. A longer one runs on to another sheet.
- **"Remove all bottles" keeps the number of boxes,** as it keeps their shape.
- **The table of tablets starts afresh with each week,** from what's in the bottle and the kept boxes.
  It shows each name whole, on several lines if need be.
- **A long question opens at its title,** and scrolls behind its buttons.
- **A save from before boxes were kept has no first days for its earlier boxes.** They're taken to lie
  whole weeks from the chosen one, each from its first saved dose or gap to its last, even if a day
  between was skipped. A dose in one is taken to match the directions, as you were told to make it.
- **Such a box may hold doses that weren't saved.** Wherever the page asks for a dose in one, it says to
  look first, and if the dose is there, to tick it off and recount the bottle. Its slip says that a
  missing dose may already be in. A new week's box has no warning, but if it takes over that box's days,
  the form says to look there for tablets to put back.
- **Doses that such a save left out of turn stay in** until a recount or an edit calls them back. The
  earlier gaps are marked, and are first in line for a refill. The owner has settled this. So a spill in
  another compartment doesn't call them back.
- **An earlier version can't read a save that has several boxes to a sitting,** or spilled tablets.
- **Quarter tablets are refused,** and never rounded. So are a dose of over 99 tablets, a count of over
  9,999, and a second bottle with the same name and strength.
- **Days that no box has covered get no gaps,** and aren't on the refill list. Those are the days
  before the first week, and any that are skipped between two. The owner has settled this.
- **For half a second after any press, a second can't tick off a dose, confirm a count or give a yes,**
  by mouse, touch or keys. The big button and "Start this week" wait too, and after a hasty yes the
  question is asked again. Typing, Tab and a press that was ignored don't start the wait, and a held
  Enter is one press.
- **Enter does what the big button says,** once you've used a compartment or answered its question, on
  the Count step too. To use another compartment by the keys, tab to it.
- A week can start today, or up to 180 days ahead.

## The rules, and how they're checked

The proofs cover the arithmetic of doses, counts and orders, and which changes wait for a yes. They have
three limits, which apply to every rule below:

- **No proof covers what's drawn or typed,** or that a form or a button passes on the right bottle and
  number. Page tests check those.
- **"Placed" and "in a box" mean ticked off.** The page can't see the box.
- **"Passed" means that the page has closed that dose,** because its day is over or you passed over it.
  Passing over a dose closes that bottle's earlier ones too, and a wrong date on the device closes days
  that are still to come.

### The page follows the directions, and never suggests a different dose

- **Proved:** In every box, each coming dose is the one that the directions give for that day and
  time, and it goes in whole or not at all. A day follows the step that's in force, and gets nothing
  before the course or after it. Daily and weekday doses fall on their days. Alternating doses begin on
  the starting date, and change every day. Adding or editing a bottle gives the directions to that
  bottle, and changes no other. The days are put in order from the lid that you chose.
- **Only tested:** Reading what's typed, and refusing a second bottle with the same label.

### Tablets placed plus tablets left equal the starting count

- **Proved:** That holds across the boxes, to the half tablet, after every change, counting any
  refills, recounts and spills. Placing, undoing and changed directions never change the total. A first
  count, a refill or a recount goes in full to the bottle named, and changes no other. Until the next
  week is started, nothing changes a past dose, or whether it was placed.
- **Proved, as a week is started:** Each bottle gets back exactly the doses that were placed for the new
  first day or later, even if the date had closed them, apart from any in the new sitting's days that
  went in before one that you passed over. Those are all that its boxes hold. Every dose in a box from
  today on is either called back or stays in its compartment.
- **Proved, for a bottle from an old save:** It keeps its count, and its doses for the chosen week.
- **Proved, as the number of boxes changes:** The total stays the same, an added box is empty, and the
  boxes that stay keep their tablets and their counts. The change is refused just if the sitting is
  over, or it would drop a box whose first day has come or that has a dose passed over. The next
  sitting has as many boxes.
- **Proved, for an old save's earlier boxes:** Each is brought over as in doubt, and starting a week puts
  no other in doubt. A coming day stays in doubt unless a sitting has taken it over.
- **Only tested:** The warnings about those boxes, the table of tablets, and telling you what to put back
  for a new week or a dropped box. For an old save, that every bottle is brought over, and what's in its
  earlier boxes.

### A spill writes off just what the compartment held, for good

- **Proved:** A compartment can be spilled just if it holds a tablet and its time hasn't passed. It's
  then empty and needs a count. Each bottle writes off exactly what it had there, and no other change
  writes anything off. A spilled tablet never comes back, even in a new week: a bottle and its boxes only
  gain tablets from a count or a refill that you enter. A new week begins with none spilled.
- **Only tested:** Which compartments are drawn with the button, that the question names what's then
  written off and called back, and the column.

### A short bottle fills the earliest doses first

- **Proved, across the boxes:** A dose that's waiting is lit just when the bottle covers it and all
  that wait before it. After a dose that's short, no later one is lit or in a box, whatever order you
  filled in and however the number of boxes changes. The one exception is a dose that an old save had
  already placed out of turn. The amount that a bottle is short by is exactly enough to close its coming
  gaps. Given today's date, the page closes every earlier day, and no other. It finds that the date has
  gone back just if a day from today on was closed by the date, or a dose after today was passed over.
- **Proved, for calling doses back:** A recount or a spill only calls back doses that are then short.
  Changed directions call back each dose that differs, and otherwise only those that are then short.
- **Only tested:** Keeping up with the date, which is read each minute and at each change, and showing
  the notice that it has gone back.

### Every gap stays marked

- **Proved:** Every dose that's neither placed nor lit is a gap. No choice of rows leaves out a row with
  a dose. A box that's filled and has no gaps lacks no dose.
- **Proved, as you move on:** A sitting's coming days are kept if it has a tablet in it, or has coming
  gaps and nothing lit. They're also kept if changed directions or a spill have just emptied it. Kept
  days stay kept whichever weeks you choose, unless you drop the box that's on them. You can look at the
  box for every coming day that's in the sitting, or kept from before it.
- **Only tested:** Drawing the marks, the other reasons to keep a sitting or not, that an emptied one
  is still kept after later changes, putting a box away after its last day, and saying which box is
  meant.
- **Not covered:** A sitting that's dropped as a plan, which takes its gaps with it.

### An order is just enough

- **Proved:** With an order's larger or only amount, no coming dose is short in these boxes or in as
  many again straight after them. With one tablet fewer, one is. A bottle that isn't listed already
  covers all those doses. The smaller amount is the fewest whole tablets that close these boxes' coming
  gaps. An order is due at the first of those gaps, or else on the next sitting's first day, and the
  soonest day comes first. There's no list once the last box is over.
- **Only tested:** That following an order really fills the next sitting once you start it, wording
  the order, and summing up a card's doses.

### A slip never shows a dose as in when it isn't

- **Proved:** A dose is marked as in just if it was placed and its day hasn't passed, and as missing
  just if it wasn't placed, each with its own amount. Every dose in a box has a line on its slip. The
  number of missing doses is 0 just when the box lacks none.
- **Only tested:** Drawing those marks under the right days, the rest of what a slip says, and that it
  fits its sheet. That each slip begins a new sheet was only checked by hand, in Chromium's PDFs.

### One bottle at a time

- **Proved:** A bottle opens just when no other is open. Placing and undoing work on the open bottle
  alone, and on one compartment. No other change ticks a dose off, or opens a bottle.
- **Only tested:** The buttons, what Enter does, double clicks, reloads and a second tab.

### The count is what went in

- **Proved:** A compartment's whole and half pieces add up to what was placed, and halves of two
  medicines stay two pieces. If a bottle's dose goes into a counted compartment or comes out, and its
  day hasn't passed, it needs a new count, even if the same dose is then put back.
- **Only tested:** Going through the days, and asking for just the counts that are needed.
- **Not proved:** That removing a bottle makes its compartments need a new count.

### The page asks first

- **Proved:** Undoing a dose, passing one over, writing off a compartment and removing bottles each
  wait for a yes. Every recount, edit and change in the number of boxes goes through the check for
  tablets to put back. Ticking a dose off and starting a week go through the check that the box is as it
  was shown. These proofs rest on Stet's experimental model of a page.
- **Only tested:** That those checks work, so that you're asked whenever tablets have to come out, and a
  yes or a tap that's out of date is refused. What each question says is only tested too.
- Starting a week asks no separate question. Its form lists the tablets to put back.

### A hasty second press never ticks off a dose or gives a yes

- **Proved:** Ticking a dose off, confirming a count, starting a week and the yes to each of the page's
  questions go through the check for haste. These proofs rest on that model of a page too.
- **Only tested:** That the check works, so that it hears each kind of press, and lasts half a second.

### Other checks

- **Checked at run time:** A saved week is refused as it's read if its counts don't add up, a coming
  dose doesn't match its directions, or two bottles share an id. The page then says so.
- **Tested against a model:** rules/model.tests makes random moves on the real week and on a plain one,
  and compares their doses, counts, refills, spills and gaps after each. rules/boxes.tests follows real
  boxes through random sittings, and looks for a doubled dose, a lost tablet, a dose that's wrong or
  out of turn, a gap that isn't marked, a dose that went in and is called missing, or an order that's
  wrong or out of date. Both draw wrong dates too.
- The claims about totals and dates assume that the sums fit in 64 bits. The forms' limits keep them
  far below that.

## Working on it

    stet run --watch                # serves the page, with Node 22.15 or later
    stet prove --thorough           # proves the claims
    stet test --thorough --scripts  # runs the tests, some of them in Chromium
    stet release                    # writes the site to site/dist

In site/src, rules/ has no vars or views, and fill.stet is the place to start reading. span.stet
says which box each day is in. state.stet saves the week, presses.stet times each press, and screens/,
dialogs/ and parts/ draw it.

The page uses Stet's look, icons, dialogs, tabs, toasts and extra/data_table. It leaves these parts:

- extra/data_table for the box itself, which is a picture that has to keep its shape on a phone.
- extra/data_table for a slip, which is that picture on paper. Its columns follow the lids, and every
  row has to be drawn to be printed, where a grouped table draws only those in view.
- extra/sortable, since any bottle can be picked from the shelf next.
- extra/undo, since an undo here means moving real tablets, so each one is named and confirmed.
- widgets/shortcuts, since the one big button keeps the focus, and Enter is the only key needed.
