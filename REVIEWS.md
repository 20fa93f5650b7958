# Reviews

## January 8, 2027, at eee5320

I read the rules and the screens, and drove the released page in Chromium, at desktop and phone sizes,
by mouse, touch and keys. I tried:

- Three boxes with alternating and half doses, across a change of the clocks, then a spill, a dropped
  box and an overlapping week. The table and the orders matched sums done by hand.
- Spills with a short bottle, a taper and 24 long names, and a yes after another tab's change.
- Odd counts, half-typed and impossible dates, strengths that look alike, full storage, and six slips
  as a PDF.
- Pressing things twice, passing over a dose and then changing the week, and a date that goes back.

No proved rule failed. I didn't try old saves, or any other browser.

### Bugs, worst first

Each begins on Monday, Mar 1, 2027, with Mar 7 as the first day, and 30 of A, one each evening.

**1. A second press can still tick off an empty compartment, or answer a question unseen.**

- **Input:** Open A, and press "I've filled all 7 lit ones". Choose Sunday evening, and put its tablet
  back as asked. Move to "Undo it", and press Enter twice, 0.15 s apart.
- **Right:** Sunday evening is lit, and the bottle holds 24. README.md says that while you fill, a second
  press within half a second is ignored, so that it can't tick off an empty compartment.
- **Seen:** Sunday evening is ticked again, with no message, and the bottle is said to hold 23. The slip
  says "Nothing is missing."
- **The same by mouse,** with two clicks 0.16 s apart and 8 pixels apart, sent as single clicks, as they
  are when a shaky hand moves between them:
  - At 1366 × 768, with just Sunday in, choose Sunday evening. Two clicks on "Leave it in" tick off
    Monday evening, which lies under that button. Two on "Undo it" tick off Tuesday evening.
  - At that size, start with 4 of A, place them, and leave the bottle open. On Refills, add 30. Two
    clicks on "Top up the box" press "It's in" too, and tick off Thursday evening.
  - At 1280 × 800, with all 7 in, two clicks at the foot of Tuesday evening (790, 436) open its question
    and press "Undo it". The full compartment is lit for a second tablet.

  A steady double click was ignored wherever I tried one, and so was a quick second tap on a touch screen.

**2. After the device's date has been wrong, a full box is filled again, with no warning.**

- **Input:** Fill the box. Set the device's date to Apr 1, and save any change, such as a refill of 1.
  Set it back to Mar 2, and reload. Press "Start the next week", and choose Mar 7.
- **Right:** On Mar 2, the box for Mar 7 to Mar 13 is still to come. Starting Mar 7 asks for its 7
  tablets back, since README.md says that it "calls back every tablet that was placed for its first day
  or later", so "no day is filled twice".
- **Seen:** On Mar 2 the page says "This week is over." The form asks for nothing back, the 7 tablets
  leave the books, and all 7 evenings are lit again.

**3. A dose that went in is reported as "Not filled in time".**

- **Input:** Give A a morning tablet too. On Mar 7, open it, and tick off Sunday morning. For Sunday
  evening, choose "Its time has passed" and "Leave it unfilled". Close the bottle. The refill list
  rightly has just the evening as not filled. Now change the week, with Mar 7 as the first day again.
- **Right:** Either the morning's tablet is called back, as README.md says of every tablet from the first
  day on, or it still counts as having gone in. It wasn't missed, and someone who's told so may take it
  twice.
- **Seen:** Nothing is called back. The list has "Sunday morning, Mar 7: 1 tablet" under "Not filled in
  time", and the slip has "Missing 1". The table says that A started with 29, with 0 placed and 29 left.

### For the owner to decide

These follow README.md, but could hurt someone.

- **Should a spill call back later doses when that still won't replace it?** Take 11 tablets, at 3 each
  evening and then ½ from Mar 10. Fill the box, and spill Tuesday. The question calls back all four
  halves, which make only 2 tablets. So nothing is lit, and one gap has become five. The question doesn't
  say that Tuesday will stay empty. This bears on README.md's open question.
- **Should the page warn before it drops a short week as a plan?** With 14 of A, place Saturday alone,
  and recount the bottle to 0, which calls that tablet back. The list asks for 6 before Monday, Mar 8.
  Start Mar 14. The form says nothing of the week that's left, its six gaps go, and the list now says
  Mar 15. Had a spill or changed directions taken that tablet out, the week would have been kept.
- **Should a second compartment of the same day keep its "It spilled" button?** Fill and count 7 of a
  morning medicine and 7 of an evening one. Spill Saturday morning. Saturday evening then has no button
  until you press "These match" for the morning, and nothing on the page says so. One lid often covers a
  whole day.

## January 8, 2027, at 3cb394f: a second look

I looked where the review above didn't, on the released page in Chromium. I tried:

- Saves made by running four earlier versions (91f8500, feaa6fe, b628dd0 and 5658fb3), a tab left open
  across an update, a save cut short, a killed browser, a frozen tab and the Back button.
- Mixing the mouse with Enter, holding Enter down, and changes late on the day of a dose.
- High contrast, small and sideways phones, five locales and time zones, and Hebrew and Arabic names.
- About 12,000 random presses as the days went by. None crashed the page, upset the totals, filled a
  dose out of turn, or took a coming dose out of a box without asking.
- 20 bottles, four times a day, in 18 boxes. No press took over 0.3 s.

No proved rule failed. I didn't try another browser, or a screen reader.

### Bugs, worst first

These are numbered on from those above, and begin on the same day, with the same week and the same A.

**4. After an undo, Enter ticks off a compartment that the page didn't ask for.**

- **Input:** Open A, and press Enter for Sunday. Click Friday evening by mistake, click it again, and
  click "Undo it". The page says "Put 1 tablet in Monday evening". Do so, and press Enter. There are two
  seconds between presses, so this isn't bug 1.
- **Right:** Monday is ticked off. README.md says to press "It's in" (or Enter) after each dose, and that
  "the one big button keeps the focus". Monday is the only compartment that's drawn with a ring.
- **Seen:** The empty Friday is ticked off, and the page asks for a tablet in Monday again. Following it
  leaves two in Monday and none in Friday. The bottle's count still agrees, so only the Count step can
  catch it. After any click on a lit compartment, too, Enter asks to undo that one, and ticks nothing off.

**5. A save from the earliest version lights compartments that are already full.**

- **Input:** In the page at 91f8500, enter just 4 of A, and 30 of B, one each morning. Fill and count the
  box, and start Mar 14. Then open today's page.
- **Right:** B is lit for Mar 14 to Mar 20 alone, or the page says to look in the old box first. B's doses
  for Mar 11 to Mar 13 were ticked off and counted. README.md only warns of those put in by hand.
- **Seen:** The page says "Put 1 tablet in Thursday morning in the box for Mar 11 to Mar 13", and the
  same box is lit for Friday and Saturday, with no warning. That would double three doses. Its slip says
  that 6 doses are missing, where 3 are. The same steps in the three later versions open correctly.

**6. A killed browser forgets the leftmost lid, but not the doses.**

- **Input:** Choose Monday as the leftmost lid. Open A, and tick off three doses. Kill the browser 20
  seconds later, and open the page again.
- **Right:** The picture still begins with Monday. README.md says that every tap is saved.
- **Seen:** The three doses are kept, but the picture begins with Sunday, with no message. Someone who
  goes by position is now one lid out.

**7. In high contrast, nothing lights up.**

- **Input:** Turn on forced colors, light or dark, as Windows' contrast themes do. I used Chromium's
  emulation. Try the example with 2 boxes, and open a bottle.
- **Right:** The compartments to fill stand out, as SPEC.md says, and all the words can be read.
- **Seen:** A lit compartment has the same fill and border as an unlit one, and the next isn't marked.
  The chosen box's dates on its tab, and the open bottle's name on the shelf, are white on white or black
  on near black. The numbers, the gaps and the written instruction still show.

### For the owner to decide

README.md names or allows each of these, but they could hurt someone.

- **Should a tab from before an update be able to save over newer work?** Fill the box at 5658fb3, and
  leave that tab on Count. Open today's page at the same address, and spill Sunday evening. The old tab
  says that the save couldn't be read, but goes on working. Press "These match" there, and the spill is
  gone from today's page too, with no message. The lost tablet counts as placed, and the slip says
  "Nothing is missing." README.md only says that an earlier version can't read such a save.
- **Should the page itself warn about an old save's gaps?** At feaa6fe, fill with 4 of A, start Mar 14,
  refill 30, top up Mar 11 to Mar 13 by hand as that page says to, and recount. Today's page lights those
  three full evenings, and says "Top up the box". Only README.md says to look before you fill them.
- **Should a dose that was taken today be called missing once its directions change?** Fill a box with
  one tablet each morning. At 5 pm on Mar 9, change that to 2, recount as told, and choose "Its time has
  passed". The list has "Tuesday morning, Mar 9: 2 tablets" under "Not filled in time", and the slip
  counts it as missing. Nothing says that one tablet had gone in.
- **Should you be able to pass over a gap?** Take 1 tablet, at 2 each morning and 1 each evening, and open
  the bottle at 5 pm on Mar 7. Only a lit dose has "Its time has passed", so the morning's gap holds back
  tonight's dose, which the bottle could give. The page says "All that could go in the box is in."
