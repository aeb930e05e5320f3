# Back in the Wrong Body

This is a word puzzle for the browser. An accident in the science room has swapped a class's vowels,
so BELL and PAT answer to BALL and PET. You have to get everyone back to the word on their name tag,
with a machine that never takes the same pair twice. There are twelve classes on the timetable,
surprise classes that are made on the spot, and a maker for classes of your own.

## Start playing

You need Stet, and node 22.15 or later. Run this at the top of the project:

    stet run

Open http://127.0.0.1:8080. A first visit shows class 1, with the pupils BALL and PET, and the teacher
TEN. Click these cards in turn:

| Click | The machine says |
|-|-|
| BALL | BALL is wired up. Now pick a teacher. |
| TEN | Zap! BELL is home. Now what about TAN? |
| PET | PET is wired up. Now pick a teacher. |
| TAN | Everyone is back in the right body! |

A moment later, "Class dismissed!" gives you three stars, and offers the next class. The Timetable has
all the others.

While a card is picked, every other card says what that swap would make, or why it would be refused, in
place of its "fits" line. Escape cancels the pick, Ctrl+Z undoes, and Ctrl+Shift+Z redoes.

## The rules

These fill out [the brief](SPEC.md).

### Swaps

- A swap exchanges two words' vowels in order, and leaves every consonant in place. Y is a consonant.
- Both results must be in [the word list](site/src/rules/words.txt), which leaves out rare words. The
  machine also refuses two words that have the same vowels, or different numbers of them.
- No pair of bodies swaps twice. The accident counts as every pair of pupils, so every swap has a
  teacher in it.
- A teacher's first swap takes one of the class's few pairs of goggles.
- A body is home when it spells its name, so one E is as good as another. The class is finished when
  everyone is home, teachers too, and it stays so until it's restarted.
- A class is offered only after a legal way home has been found. Its par is the fewest swaps that do it.

### Taking swaps back

- Undo takes back the last swap, and Restart takes back all of them. Such a swap never happened, so its
  pair is free again, and a teacher with no swap left hands back their goggles. Redo brings it back,
  until a new swap is made.
- Until the class is finished, "Cross out" on the tape takes back any one swap, though not the accident.
  The class is then just as if only the others had been made, by the same bodies and in the same order,
  which may finish it. Crossing out ends any pick or hint, and leaves nothing to redo.
- The machine refuses to cross out a swap that a later one needs, and says which. It also refuses if
  everyone would be home before the last swap that's left. A refusal changes only its message. Whatever
  it answers is scrolled into view.

### Help and stars

- Hint shows the next swap on a shortest way home. Otherwise it says that there's no way home, or that
  the position is too tangled to tell.
- Rescue takes Hint's place at a plain dead end, or once Hint has had no swap to give. It goes back to
  the last position where Hint would give one. The offer stays, even through a look at another class,
  until the position changes. A reload ends an offer that came from Hint.
- A class earns a star for finishing, one for par, and one for using no help. Every Hint and Rescue is
  help, and nothing else is.
- Help counts until the class is finished, even after a Restart or a crossing out, or in another tab.
  Finishing wipes it out, so following the hints and then repeating them earns three stars.

### What the browser remembers

- It saves the best stars of the timetable's classes, which come to 36, and of kept classes, which
  aren't among those. An address with no class in it opens the first on the timetable that has no
  stars, or else class 1.
- It saves up to 40 unfinished attempts, besides those at kept classes. Past that, it forgets the oldest
  that isn't on the timetable, along with its help.
- Tabs on the same class share one attempt. A swap or help in one shows in the others, which lose their
  pick and their Redo. When one finishes the class, the others start afresh.

### Making and sharing a class

"Make a class" is in the Timetable.

- A class has 2 to 6 pupils, 1 to 4 teachers, and 1 to 3 pairs of goggles, but no more than it has
  teachers. Its title may have 30 characters, where an accented letter or an emoji is one. A title of
  only spaces is blank.
- Every name is a listed word that has a clue. No two bodies have the same consonants in the same places.
- Each pupil wakes as another listed word with their own consonants. Between them, the pupils hold the
  same groups of vowels as before, so an IO can't come back as OI.
- Check gives the par, or says that there's no way home, or that the class is too tangled. Only a class
  with a par can be played, kept or shared.
- "Find teachers" gives as few teachers as it can, with goggles for each, in place of any that were
  typed. If it finds none, it changes nothing.
- What's typed for a new class stays until it's kept or cleared, or the page is reloaded. Back returns to
  it, and editing, keeping or deleting another class leaves it alone.
- A link holds the whole class and its title, scrambled but not secret, and the class is checked whenever
  the link is opened. A checksum stops a damaged link from opening another class. A surprise class is
  shared by its address.

### Keeping, editing and deleting

- Keep, in the maker or the classroom, puts a home-made class in My classes, which has room for 20. It
  takes along any attempt, and the best stars that the class has earned in this tab since the page loaded.
- A class is its words in order, its accident and its goggles. So keeping it again, from any tab, updates
  its title, and may raise its stars but never lowers them.
- Keep replaces a class only in its "Edit a class" form, or in the game that the form's Play opened,
  while the form still holds that game's class. A reload ends the edit, and that game is then kept as a
  separate class. In no other way is a kept class, its stars or its attempt lost to another class or tab.
- An edit doesn't carry over the stars and attempt, unless only the title changed. If it turns into
  another kept class, that one keeps its own, and takes the new title.
- An edit with nothing left to replace goes on as a new class, as when its class is deleted or its form is
  cleared. But if a new class is waiting already, the form shows that, and the edit is dropped.
- Delete asks first, and takes the class's stars and attempt for good. Its links still work. A better
  score in another tab, which My classes never had, can still be kept from that tab.

## Limits

- Each Check, Hint or "Find teachers" searches up to 100,000 positions, so its answer is the same on every
  device. That takes about half a second on a desktop. Timetabled and surprise classes need fewer than
  5,000, so only a home-made class or a position in one can be too tangled.
- Rescue searches once for each position that it goes back through, which may take a few seconds.
- "Find teachers" tries only the likeliest teams, so it may miss one.
- "Clear the form" doesn't ask, and nor does giving up an edit. A double click on a ✕ in the maker can
  remove two rows.
- A browser that's killed may lose up to a minute of saves. If two tabs save within a few milliseconds,
  one save may be lost. A damaged save shows as an empty My classes.
- The word list can't change, since that could change what shared links open. A test forbids it.
- Stet's pages are experimental, and this one has only been tried in Chromium.

## What's proved and what's tested

The proofs are about the rules, and not the page. They don't show that nothing panics, or that the search
ends. These are **proved**:

- The machine takes a pair exactly when the rules allow it, and a card's forecast is what the swap then
  does. No consonant moves, no vowel is lost, no pair swaps twice, and the goggles never run over.
- A game is always where its swaps lead from the accident. Undo, Redo and Restart move just as far as they
  should, and crossing out removes just the chosen swap, or is refused exactly when the rules say.
- Stars and help are counted by the rules, given the par. Rescue never takes back a swap after which Hint
  would give one, and the offer that comes from Hint lasts just until a move changes the position.
- Saving a game never lowers any stars, and an unfinished one resumes as it was left. It drops another
  attempt only at the limit, and then just one, and never one on the timetable.
- A link reads back as the class that it was made for. A home-made class that passes the check keeps the
  rules for its size, its title and its words, and is played as it was given.
- Keeping, deleting or playing one class changes no other kept class, except the one that an edit
  replaces. Given where the player is, only an edit's form or its own game names a class to replace. A
  new class that's waiting changes only by typing in its form, or clearing that.

One rule is **checked on every call**. Each route that the search finds is played through the proved
machine, and the page panics unless everyone gets home. The proofs rest on that check when they say that
there's a way home from every class that's offered, with the teachers that were found, by a hint, and after
a Rescue.

These are **only tested**:

- The search finds a shortest way home whenever there is one, unless it says that it's too tangled. Par,
  "no way home" and the best hint all rest on that. It's compared with trying every order of swaps, in
  every position of the twelve classes and of a sample of others. Those twelve also try "Dead end".
- The word list is read correctly, and so are vowels, consonants and a title's length. The proofs take
  these as given.
- Every fair class gets as far as the search, each refusal and mistake has the right reason, a damaged link
  is turned away, and "Find teachers" usually succeeds. The attempt that's dropped is the oldest.
- All twelve classes are offered, a seed gives a surprise class, and shared links open what they always
  have. If [catalogue.tests](site/src/rules/catalogue.tests) or [sharing.tests](site/src/sharing.tests)
  fails, your change may alter links that people have shared.
- The page applies the right rule to the right class, and shows and stores the result, in several tabs and
  on a phone too. [sessions.tests](site/src/sessions.tests) wanders at random to see that no class or star
  is lost.

The times above were measured by hand. Nobody has listened to the sounds, or checked the word list against
a dictionary.

## The code

    stet run --watch    # serves the page, and follows your edits
    stet test           # runs the tests, most of the page's in Chromium
    stet prove          # proves the claims
    stet release        # writes the site to site/dist, which works from any folder

| In site/src | What's there |
|-|-|
| rules/ | Plain types and functions, with all the claims. Read spelling, roll, lab, lesson and game first |
| app.stet, going.stet, sharing.stet | Which screen an address shows, moving between classes, and Copy link |
| saved.stet | The browser's storage, with a table of where each class's stars and attempt live |
| making.stet, checking.stet | Which form is open, Keep and Delete, and the maker's Check and "Find teachers" |
| readout.stet, sound.stet, keys.stet | What the machine says, the sounds and the shortcuts |
| views/ | The page. classroom.stet holds the game that's being played, and maker.stet lays out the form |
| art/ | The portraits, the faces and the machine, in SVG |
| *.tests | The page tests, by subject. Those of a single view or rule are beside it |
| steps/ | The steps and sample classes that the page tests share |

The page uses Stet's look, icons, combobox, dialog, shortcuts, toasts and tooltips. Toasts are only for
Keep and Copy link, since the machine's messages have to stay. It leaves out the combobox's MultiSelect,
because each word needs its own mistake beside it. It leaves out extra/sortable, because a swap moves vowels
while the cards keep their places, and extra/undo, because no claim could see its private steps.
