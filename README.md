# Back in the Wrong Body

A word puzzle. An accident in the science room has swapped a class's vowels, so BELL and PAT answer
to BALL and PET, and wear each other's expressions. Get everyone back to the word on their name tag.

Pick two portraits to swap their vowels. Once one is picked, every other card says what that swap
would make, or why the machine would refuse it. There are twelve classes on the timetable, and
surprise classes that are made on the spot and can be shared by their address. You can also make a
class of your own, keep it and send it to a friend. Undo is free, and so is crossing out one swap on
the tape. A hint costs a star. Progress is kept in the browser.

    stet run --watch    # serves it at http://127.0.0.1:8080
    stet prove          # proves the claims
    stet test           # runs the tests, most of the page's in Chromium
    stet release        # writes the site to site/dist, which works from any folder

It's written in Stet, whose pages are experimental. It has only been tried in Chromium.

## Limits

- **A browser that's killed may lose its latest play,** up to a minute of it.
- **Up to 40 unfinished attempts are kept,** besides those at the 20 kept classes.
- **The word list stays as it is.** Adding a word can change what shared links open, so a test forbids it.
- **Finishing wipes out help,** so following the hints and then repeating them earns three stars.
- **The search looks at up to 100,000 positions** for each Check or Hint. A class that needs more is too tangled
  to check. It counts positions and not seconds, so it's the same on every device. It takes about
  half a second on a desktop. Timetabled and surprise classes need fewer than 5,000.
- **Rarely, a position in a home-made class is too tangled too.** Hint then says so, and doesn't call it a
  dead end. It still counts as help, and Rescue is offered.
- **Rescue may take a few seconds in the hardest classes.** It goes back to the last position where Hint
  would give a swap, and each position on the way takes as long as a Hint there.
- **"Find teachers" tries only the likeliest teams,** within that same limit, so it may miss one.
- **A browser has no lock on its storage,** so of two tabs that save within a few milliseconds, one may
  lose that save.
- **A double click on a ✕ in the maker can remove two rows.**
- **"Clear the form" doesn't ask,** and an edit that's given up is dropped unasked.
- **After a reload, an edit that was being tried is kept as a separate class.**
- **A damaged save shows as an empty My classes.**

## The rules

1. A swap exchanges two words' vowels in order, and leaves every consonant in place.
2. Both results must be in the built-in list, [words.txt](site/src/rules/words.txt).
3. No pair of bodies swaps twice, counting the accident.
4. A class is offered only after a legal way home has been found.

Where [the brief](SPEC.md) was silent, these were decided:

- **The accident counts as every pair of pupils,** since the brief says that no two pupils can ever
  swap again. So every swap has a teacher in it, and the teachers have to end up at home too.
- **A teacher is drafted by their first swap,** and takes one of the class's few pairs of goggles.
- **One E is as good as another.** A body is home when it spells its name, and two bodies with the
  same vowels are refused, since nothing would change. Y is always a consonant.
- **Undo turns the clock back.** A swap that's undone never happened, so that pair is free again.
- **A class earns up to three stars:** for finishing, for par, and for using no Hint or Rescue. Help
  counts until the class is finished, even after a Restart, or in another tab.
- **Once Rescue is offered, it stays** until the position changes or the page is reloaded, even through a
  look at another class.
- **Tabs on the same class share one attempt.** A swap or help in one shows in the others, which
  lose their pick and their Redo. When one finishes the class, the others start afresh.
- **Up to 40 unfinished attempts are kept.** Past that, the oldest at a surprise class is forgotten,
  along with its help. One on the timetable never is.

### Crossing out a swap

Until the class is finished, each swap under "Pairs handled" has a "Cross out" button. The accident has none.

- **A swap that's crossed out never happened.** Its pair is free again, and a teacher who is left with no
  swap hands back their goggles. The others stay, between the same bodies and in the same order, and the
  class is just as if only they had been made. If that leaves everyone home, it's finished.
- **It ends any pick or hint, and leaves nothing to redo.** Undo then takes back the last swap that's left.
- **It's free.** It isn't help, and doesn't wipe out earlier help.

The ticket didn't say what happens if the swaps that are left couldn't have been played. This was decided:

- **The machine refuses to cross out a swap that a later one needs,** and says which. Without it, the later
  swap would make a word that isn't listed (rule 2), or be between two bodies with the same vowels.
- **It refuses too if everyone would be home before the last swap that's left,** since no swap can follow
  the finish. Crossing out the later swaps first gets round either refusal.
- **A refusal changes only the machine's message.** The pick, the hint, Rescue and Redo all stay.
- **The machine's screen scrolls into view** with its answer, since on a phone the tape can push it off.

### Classes of your own

"Make a class", in the Timetable, takes 2 to 6 pupils, what each wakes as, 1 to 4 teachers, 1 to 3
pairs of goggles but no more than the teachers, and a title of up to 30 characters.

5. Every name is a listed word that has a clue. No two bodies have the same consonants in the same places.
6. Each pupil wakes as another listed word with their own consonants. Between them, the pupils hold the
   same vowels as before.
7. Check gives the par, or says that there's no way home, or that the class is too tangled. Only a class
   with a par can be played, kept or shared, and a link is checked again whenever it's opened.
8. "Find teachers" fills in teachers and goggles that give a way home, or changes nothing.
9. A link holds the whole class and its title, and opens exactly that class.
10. My classes has room for 20, whose stars aren't among the 36. A class is its words in order, its
    accident and its goggles, so keeping it again updates its title, and may raise its stars but never
    lowers them. Keeping an edited class replaces it, and unless only the title changed, its stars and
    attempt don't carry over.
11. A kept class, its stars and its attempt are never lost to another class or another tab. An attempt
    at any other made class is treated as a surprise one is.

Where that was silent, these were decided:

- **Vowels travel together,** so "the same vowels" means the same groups: an IO can't come back as OI.
- **A character is what a reader would count,** so an accented letter or an emoji is one. A title of
  only spaces is blank.
- **Either Keep button takes the game with it:** an attempt that's under way, and the best stars that the
  class has earned in this tab since the page was loaded. It gives the stars even if another tab kept it first.
- **Keep replaces a class only in its "Edit a class" form, or in the game that the form's Play opened,**
  and there only while the form still holds what's being played. If the edit turns it into another kept
  class, that one keeps its stars and attempt, and takes the new title.
- **Deleting a class deletes its stars and attempt,** and Keep doesn't bring them back. Its links still
  work. A better score in another tab, which My classes never had, can still be kept from that tab.
- **Whatever is typed under "Make a class" stays until it's kept or cleared,** title and all, or the page
  is reloaded. Back returns to it. Editing, keeping or deleting another class leaves it alone.
- **An edit that has nothing left to replace goes on as a new class,** as when its class is deleted or its
  form is cleared. But if a new class is waiting already, the form shows that, and the edit is dropped.
- **"Find teachers" gives as few as it can,** with goggles for each, in place of any that were typed.
- **A link is scrambled, not secret.** It has a checksum, so that a damaged one opens no other class.
- **While a card is picked,** the others' forecasts cover their "fits" line.

## What's proved

The proofs are about the rules, and not the page. That each button applies the right rule to the right
class, and that the result is shown and stored, is only tested. Nor is it proved that nothing panics, or
that the search ends. [REVIEWS.md](REVIEWS.md) has what reviewers found.

**The machine**

- A swap gives each word the other's vowels in order, keeps its consonants where they were, and
  changes nobody else. A refused swap changes nothing.
- The machine takes a pair exactly when the rules above allow it, and the forecast that's worked out
  for a card is what the swap then does.
- In every position, each body is a word in the list and has its own consonants, and its vowels are
  the ones that the recorded swaps brought it. Nobody's vowels have been lost or doubled. No pair is
  on record twice, and no two pupils are on it together.
- Just the teachers who have swapped have goggles, one pair each, and never more than the class has.
- The accident leaves each pupil with their own consonants, and with a classmate's vowels that differ
  from their own. The pupils hold the same vowels between them as before.

**A game**

- It's always the class that was opened, in the position that its swaps lead to from the accident.
- Undo takes back the last swap, Redo brings back the one that was undone, Restart takes back all of
  them, and Rescue goes back to an earlier position or stays put. Only a second pick makes a new
  swap, and after that there's nothing to redo. A finished game stays finished until it's restarted.
- Crossing out removes just the chosen swap, keeps the others' pairs and their order, and leaves no pick,
  no hint and nothing to redo.
- In an unfinished class, crossing out is refused exactly when the machine wouldn't take one of the other
  swaps, or they'd get everyone home before the last of them. After a refusal the swaps, the pick, the
  hint and Redo all stay.
- Rescue never takes back a swap after which Hint would give one.
- Once Hint has had no swap to give, the game calls for Rescue just until a move changes the position.
  That the offer outlasts a look at another class is only tested, as is the offer at a plain "Dead end".
- No move picks a body that the player didn't, and a pick ends at Escape or when the position changes.
- There are no stars until everyone is home. Then there are three, less one for going over par and
  one for help. A Hint counts as help, and so does a Rescue that goes back. No other move does, and
  no move wipes it out before the game is finished.

**Saving and links**

- Saving a game on the timetable leaves the better of its stars and that class's best so far. It
  changes no other class's stars.
- Resuming an unfinished game that has just been saved gives the same position, and any help still
  counts. If the machine would refuse a saved swap, the class starts from the accident.
- Catching up with another tab gives the saved position and help, and leaves a game alone if it's
  there already. A finished game is left alone too, until its class has another attempt saved.
- Saving a game drops no other class's attempt while fewer than 40 are kept, counting any whose swaps
  were all taken back. After that it drops one at most, and never one on the timetable. That it's the
  oldest is only tested.
- A link reads back as the class that it was made for: its number on the timetable, its level and
  number as a surprise, or the whole of a home-made class and its title.

**Home-made classes**

- One that passes the check, or that a link opens, keeps rules 5 and 6 and the limits on its size and
  title. It's played with just the words, the accident and the goggles that it was given. That every
  class which keeps the rules gets as far as the search is only tested.
- Its progress is filed under a name that ignores its title, and that no other class has.
- Keeping is refused for lack of room just when 20 are kept and the class is neither one of them nor an
  edit of one. That refusal changes nothing.
- Keeping a class again changes its title, leaves the better of its stars and those it's given, and changes
  nothing else. Keeping an edit also removes the class that it replaces, and no other kept class is touched.
  That the page knows which Keep is an edit, and of which class, is only tested.
- A game at a class leaves the tab with the better of its stars and that class's best so far, and changes no
  other's. Catching up with My classes lets go of just the stars that it has matched. That Keep is given the
  tab's stars and attempt, and that deleting a class forgets them, is only tested.
- A new class that isn't kept is changed only by typing in its own form, or clearing that. Keeping another
  class doesn't count as keeping it. That the page shows and types in the right form is only tested.
- Deleting a class, or saving a game at one, changes no other kept class, stars or attempt.
- Saving a game at a kept class leaves the better of its stars and the best so far, and an attempt
  that resumes as it was left.
- "Find teachers" leaves the pupils as they are.

## What's checked as it runs

Every route that the search finds is played through the proved machine, and the page panics unless
that ends with everyone home. These are proved, but rest on that check:

- A class can be played only if it has a legal way home (rule 4), wherever it came from.
- The teachers who are found give a way home.
- A hint is the first swap of a way home, for as long as it's on show.
- After a Rescue there's a way home.

## What's only tested

- Which letters are vowels, reading the word list and its clues, telling whether two names have the same
  consonants, and counting a title's characters. The proofs take these as given.
- That unless it gives up, the search finds a way home whenever there is one, and a shortest one. Par
  rests on that, and so does "There's no way home". The search is compared with trying every order of
  swaps, in every position of all twelve classes, of fifteen surprise classes and of small generated
  home-made ones, and from the middle of larger ones. That it gives up only by saying so is tested too.
- Which mistake the maker shows, and that it shows one just when a class is refused. That a damaged link
  is turned away, and that "Find teachers" usually succeeds. Times were measured by hand: the slowest
  single search took under a second, and about three with the processor slowed four times. The slowest Rescue
  that was found does as much as two and a half of those.
- That a Hint is on a shortest way home, that Rescue stops at the last position that has any way home, and
  that "Dead end" is true. These are tried in all the twelve classes' unfinished positions. In a hard
  home-made class, Rescue also goes back past a position that's too tangled for Hint.
- That no class or star is lost, kept or not. [sessions.tests](site/src/sessions.tests) draws long sessions
  of making, editing, playing, keeping and deleting, with Back, Forward, reloads and a second tab.
- That all twelve classes are offered, and that a seed gives a surprise class. The tests try a sample
  of seeds. All 100,000 that the page draws from were tried by hand, at each level, and are the same
  classes as before the search had a limit.
- That a shared link still opens the same words. Eight classes are written out in
  [catalogue.tests](site/src/rules/catalogue.tests), and checksums cover 600 more and the word list.
  If one of those fails, the change would alter links that people have shared. A home-made one is
  written out in [sharing.tests](site/src/sharing.tests).
- Which swap the machine names after a crossing out. Crossing out each swap is also compared with making
  the others by hand, for one way of reaching each unfinished position of the twelve classes.
- Which reason a refusal gives, and everything that the page does: that a button makes its move, that
  a game is saved after each swap, that a tab catches up whenever another saves, that a kept class's
  attempt is saved with it, out of reach of the limit of 40, which class an edit replaces, that Delete
  asks, and all that's shown, on a phone too. Page tests play the whole term, and read back the cards, the counters, the tape and the
  reports.

The sounds are played in the tests, but nobody has listened to them. The word list was written by
hand with no dictionary to check it against, and leaves out rare words on purpose.

## The code

| In site/src | What's there |
|-|-|
| rules/ | Plain types and functions, with all the claims. Read spelling, roll, lab and lesson first |
| art/ | The portraits, the faces and the machine, in SVG |
| views/ | The page. classroom.stet holds the game that's being played, and maker.stet the form |
| saved.stet, making.stet | What's in the browser's storage, the stars that await Keep, and the classes being made and edited |

It uses Stet's look, icons, combobox, dialog, shortcuts, toasts and tooltips. Toasts are only for Keep and
Copy link, since the machine's messages have to stay. It leaves out the combobox's MultiSelect, because
each word needs its own mistake beside it; extra/sortable, because a swap
moves vowels while the cards keep their places; and extra/undo, because its steps are private, so no
claim could say what Undo brings back.
