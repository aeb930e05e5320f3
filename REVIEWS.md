# Reviews

Bugs 1 to 5 below have been fixed. The owner has settled every question with no change to the page, except
that Keep now gives the stars of a game that was left. Bug 6 stands, and is among README.md's limits.

## 2027-01-09, at 820beaa

I drove the built page in Chromium, by mouse and by touch. 405 random steps in nine classes, shared between
two tabs and with reloads, agreed with a separate model of the rules. They included 88 crossings out and 98
refused ones. I also tried double clicks and taps on Cross out, screens from 320x568 up, ten bodies, words
of one vowel and of two in one class, odd titles, bad links, full storage, Find teachers, and editing,
deleting and keeping. I found nothing wrong with a swap, or with what crossing out leaves on the tape.
I didn't try a real phone, another browser or a screen reader.

Below, "make CAT HOT / COT HAT / BAG" gives the pupils, what they wake as, and the teachers. There's one
pair of goggles unless it says otherwise.

### Bugs, worst first

**1. Keep on one class deletes another, after an edit that was given up.**

- Input: make and keep CAT HOT / COT HAT / TAP, and then CAT HOT / COT HAT / BAG, both without a title.
  Finish the second with COT+BAG and HAT+BOG, for three stars. Press its Edit and type TAP for the
  teacher, but leave without Check, Play or Keep, by opening class 1 from the Timetable. Without
  reloading, open the TAP class from My classes, and press Keep.
- Right answer: both classes stay. Keeping a class again "only updates its title" (README rule 10), and a
  kept class and its stars are "never lost to another class" (rule 11).
- What it did: the BAG class and its three stars were deleted, with no warning on that screen. It's rare,
  since the abandoned form has to match the other class, title and all.

**2. Edit throws away a new class that hasn't been kept.**

- Input: keep any class. Press Make a class, enter BELL PAT / BALL PET / TEN, and press Check and Play. In the
  Timetable press Edit on the kept class. Then go Back twice. Or press Edit straight from the form, and
  then Make a class.
- Right answer: the new class is still there, or the player is asked first. "The maker holds a new class
  until it's kept or cleared, or the page is reloaded. Back returns to it" (README), and none of those happened.
- What it did: the new class was gone from the maker, unasked. Back showed the kept class, and Make a class
  an empty form. A new class is lost too if it's typed after pressing Edit and deleting that class: the
  form is then headed "Make a class", but Play and then Make a class empties it.

**3. Keep can lose the stars of a game that's just finished.**

- Input: make BELL PAT / BALL PET / TEN, and press Check and Play. Swap BALL+TEN and TAN+PET, for three stars.
  Go Back to the maker, and press Keep.
- Right answer: three stars in My classes. "Keep takes the game with it: an attempt that's under way, or
  the stars of one that's just finished" (README). The same button does take an unfinished attempt, and
  Keep in the classroom gives three.
- What it did: it kept the class with no stars. It also gave none when the game was finished in a second
  tab, and Keep was pressed in the maker and then in that tab, with the finished game still on show.

**4. In a hard home-made class, Rescue takes back good swaps.**

- Input: make BIG PIP SANG BAD TILL HAT / BAG PAP SING BID TALL HIT / FULL STOCK FLECK RED, with three pairs
  of goggles. Swap PAP+STOCK, BAG+FULL, SING+STACK, HIT+FALL, SANG+FILL, BID+RED, TALL+RID and HAT+STICK.
  Press Hint, which says that there's no way home, and then Rescue.
- Right answer: back one swap, to "the last position with a known way home" (README). Hint gives a swap after
  each of the first seven, and following it from the seventh finishes the class.
- What it did: "I've turned the clock back 6 swaps", with no sign that five of them were sound. Redo brings
  them back until the next swap or a reload. It's rare: a copy of the search found it once in about 1,100
  random games at the hardest classes, and never in 470,000 at ordinary ones.

**5. A refused crossing out takes Rescue away.**

- Input: in class 6, swap BALL+FIN and FAN+CUT, and press Hint. There's no way home, and the gold button
  becomes Rescue. Press Cross out on the first swap, which is refused.
- Right answer: Rescue stays, since "a refusal changes only the machine's message" (README).
- What it did: the button went back to Hint, at the same dead end.

### For the owner to decide

- **Should Cross out ever be refused?** The ticket says that the other swaps stay, and names no refusal.
  README.md decides on one when they couldn't have been played. That was about half of my random tries.
- **Should a class with no swaps and no help count among the 40 attempts?** I made a swap in one surprise
  class, and then made and crossed out a swap in each of 40 others. The one real attempt was forgotten.
- **Is "Kept in My classes" safe enough?** Both of the README's limits on storage lose whole classes, and
  not just play. A browser that was killed seconds after Keep came back without the class. When a script
  pressed Keep in two tabs at the same instant, one class was lost in ten tries out of ten.
- **Should an edit outlast a reload while it's being tried?** After one, Keep in the classroom adds a
  second class with the same title, and doesn't replace the first. Nothing is lost.
- **Should finishing wipe out help?** As the README says, taking a Hint, finishing, and playing the same
  swaps again earns three stars.

## 2027-01-09, at 2351595

This looked where the review above didn't, and didn't try its five bugs again. The code is unchanged since
then. I drove the released page in Chromium, served from a subfolder, and found one small bug. These were sound:

- **The maker's answers.** Check agreed with a separate search of every order of swaps on 260 random forms:
  97 with a par, 84 with no way home and 79 that broke a rule. Find teachers staffed all 297 sets of
  pupils that I gave it. In the 227 smaller ones, it never gave more than one teacher where one would do.
- **Hints.** Following them finished at par in 70 home-made classes of five or six pupils, and in 45
  surprise classes, whose pars also agreed with the separate search.
- **The keyboard.** I played the ticket's case 1, and kept and deleted a class. I tried Escape and Ctrl+Z
  with a dialog open, Enter held down on Hint, and the maker's suggestions.
- **Saving.** I tried a tab that was frozen, or left and come back to, while another played on. I also tried
  blocked storage, which is reported, a 21st class, an edit with 20 kept, and one class edited in two tabs.
- **The rest.** I tried odd addresses, a slow first load, double clicks on the maker's and the Timetable's
  buttons, dark mode, forced colours, and windows from 320x256 to a tablet's.

I read the cards' names in the accessibility tree, but tried no screen reader, real phone or other browser.

### Bugs

**6. A double click on a pupil's or teacher's ✕ removes the next one too.**

- Input: in the maker, enter CAT HOT BELL PAT / COT HAT BALL PET / BAG TEN PIN. Double-click the ✕ beside
  pupil 1, and then the one beside teacher 1. A double tap at 390x800 does the same.
- Right answer: only CAT and BAG go. The player pointed at nobody else, and the form has no undo. A double
  click on Cross out takes just one swap.
- What it did: HOT and TEN went too, leaving BELL PAT / BALL PET / PIN. Ctrl+Z didn't bring them back, so
  they have to be typed again. Nothing that's kept is lost.

### For the owner to decide

- **Should the report offer Keep for a class that isn't kept?** I finished a friend's link for three stars.
  The report covers Keep, and leads to the Timetable. After I opened another class and came back, Keep gave
  no stars. The README promises only those of a game that's "just finished", but the page doesn't say so.
- **Should the maker ask before it drops what was typed?** "Clear the form" is just below Check, Play and Keep,
  and can't be undone. "Make a class" empties an edit that hasn't been kept, even if every word is new.
- **Should a damaged save be reported?** When I cut the saved classes short by hand, My classes said "0 of 20",
  with no notice. The old text stayed in storage after the next Keep, but the page can't bring it back. I found
  no way for a player to cause this.
