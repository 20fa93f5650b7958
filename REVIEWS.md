# Reviews

## January 8, 2027, at eee5320

I read the rules and the screens, and drove the released page in Chromium, at desktop and phone sizes,
by mouse, touch and keys. I tried:

- Three boxes with alternating and half doses, across a change of the clocks, then a spill, a dropped
  box and an overlapping week. The table and the orders matched sums done by hand.
- Spills with a short bottle, a taper and 24 long names, and a yes after another tab's change.
- Odd counts, half-typed and impossible dates, strengths that look alike, full storage, and six slips
  as a PDF.
- Pressing things twice, passing over a dose and then changing the week, and a date that goes back.

No proved rule failed. I didn't try old saves, or any other browser.

### Bugs, worst first

Each begins on Monday, Mar 1, 2027, with Mar 7 as the first day, and 30 of A, one each evening.

**1. A second press can still tick off an empty compartment, or answer a question unseen.**

- **Input:** Open A, and press "I've filled all 7 lit ones". Choose Sunday evening, and put its tablet
  back as asked. Move to "Undo it", and press Enter twice, 0.15 s apart.
- **Right:** Sunday evening is lit, and the bottle holds 24. README.md says that while you fill, a second
  press within half a second is ignored, so that it can't tick off an empty compartment.
- **Seen:** Sunday evening is ticked again, with no message, and the bottle is said to hold 23. The slip
  says "Nothing is missing."
- **The same by mouse,** with two clicks 0.16 s apart and 8 pixels apart, sent as single clicks, as they
  are when a shaky hand moves between them:
  - At 1366 × 768, with just Sunday in, choose Sunday evening. Two clicks on "Leave it in" tick off
    Monday evening, which lies under that button. Two on "Undo it" tick off Tuesday evening.
  - At that size, start with 4 of A, place them, and leave the bottle open. On Refills, add 30. Two
    clicks on "Top up the box" press "It's in" too, and tick off Thursday evening.
  - At 1280 × 800, with all 7 in, two clicks at the foot of Tuesday evening (790, 436) open its question
    and press "Undo it". The full compartment is lit for a second tablet.

  A steady double click was ignored wherever I tried one, and so was a quick second tap on a touch screen.

**2. After the device's date has been wrong, a full box is filled again, with no warning.**

- **Input:** Fill the box. Set the device's date to Apr 1, and save any change, such as a refill of 1.
  Set it back to Mar 2, and reload. Press "Start the next week", and choose Mar 7.
- **Right:** On Mar 2, the box for Mar 7 to Mar 13 is still to come. Starting Mar 7 asks for its 7
  tablets back, since README.md says that it "calls back every tablet that was placed for its first day
  or later", so "no day is filled twice".
- **Seen:** On Mar 2 the page says "This week is over." The form asks for nothing back, the 7 tablets
  leave the books, and all 7 evenings are lit again.

**3. A dose that went in is reported as "Not filled in time".**

- **Input:** Give A a morning tablet too. On Mar 7, open it, and tick off Sunday morning. For Sunday
  evening, choose "Its time has passed" and "Leave it unfilled". Close the bottle. The refill list
  rightly has just the evening as not filled. Now change the week, with Mar 7 as the first day again.
- **Right:** Either the morning's tablet is called back, as README.md says of every tablet from the first
  day on, or it still counts as having gone in. It wasn't missed, and someone who's told so may take it
  twice.
- **Seen:** Nothing is called back. The list has "Sunday morning, Mar 7: 1 tablet" under "Not filled in
  time", and the slip has "Missing 1". The table says that A started with 29, with 0 placed and 29 left.

### For the owner to decide

These follow README.md, but could hurt someone.

- **Should a spill call back later doses when that still won't replace it?** Take 11 tablets, at 3 each
  evening and then ½ from Mar 10. Fill the box, and spill Tuesday. The question calls back all four
  halves, which make only 2 tablets. So nothing is lit, and one gap has become five. The question doesn't
  say that Tuesday will stay empty. This bears on README.md's open question.
- **Should the page warn before it drops a short week as a plan?** With 14 of A, place Saturday alone,
  and recount the bottle to 0, which calls that tablet back. The list asks for 6 before Monday, Mar 8.
  Start Mar 14. The form says nothing of the week that's left, its six gaps go, and the list now says
  Mar 15. Had a spill or changed directions taken that tablet out, the week would have been kept.
- **Should a second compartment of the same day keep its "It spilled" button?** Fill and count 7 of a
  morning medicine and 7 of an evening one. Spill Saturday morning. Saturday evening then has no button
  until you press "These match" for the morning, and nothing on the page says so. One lid often covers a
  whole day.
