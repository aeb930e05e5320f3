# Back in the Wrong Body

A word puzzle. An accident in the science room has swapped a class's vowels, so BELL and PAT answer
to BALL and PET, and wear each other's expressions. Get everyone back to the word on their name tag.

Pick two portraits to swap their vowels. Once one is picked, every other card says what that swap
would make, or why the machine would refuse it. There are twelve classes on the timetable, and
surprise classes that are made on the spot and can be shared by their address. Undo is free, and a
hint costs a star. Progress is kept in the browser.

    stet run --watch    # serves it at http://127.0.0.1:8080
    stet prove          # proves the claims
    stet test           # runs the tests, most of the page's in Chromium
    stet release        # writes the site to site/dist, which works from any folder

It's written in Stet, whose pages are experimental. It has only been tried in Chromium.

## The rules

1. A swap exchanges two words' vowels in order, and leaves every consonant in place.
2. Both results must be in the built-in list, [words.txt](site/src/rules/words.txt).
3. No pair of bodies swaps twice, counting the accident.
4. A class is offered only after a legal way home has been found.

Where [the brief](SPEC.md) was silent, these were decided:

- **The accident counts as every pair of pupils,** since the brief says that no two pupils can ever
  swap again. So every swap has a teacher in it, and the teachers have to end up at home too.
- **A teacher is drafted by their first swap,** and takes one of the class's few pairs of goggles.
- **One E is as good as another.** A body is home when it spells its name, and two bodies with the
  same vowels are refused, since nothing would change. Y is always a consonant.
- **Undo turns the clock back.** A swap that's undone never happened, so that pair is free again.
- **A class earns up to three stars:** for finishing, for par, and for using no Hint or Rescue. Help
  counts until the class is finished, even after a Restart.

## What's proved

- A swap gives each word the other's vowels in order, keeps its consonants where they were, and
  changes nobody else. A refused swap changes nothing.
- The machine takes a pair exactly when the rules above allow it.
- In every position, each body is a word in the list and has its own consonants, and its vowels are
  the ones that the recorded swaps brought it. No pair is on record twice, no two pupils are on it
  together, and no more teachers have swapped than there are goggles.
- The accident leaves each pupil with their own consonants, and with a classmate's vowels that differ
  from their own.
- A class gives no stars until everyone is home, and recording an attempt never lowers a best score.

Rule 4 is checked for every class, as it's opened: the route that the search finds is played through
the proved machine. It's proved that there's no class to play unless that ends with everyone home.

## What's only tested

- Which letters are vowels, and reading the word list. The proofs take both as given.
- That the search finds a way home whenever there is one, and a shortest one. Par, hints and dead
  ends rest on that. It's compared with trying every order of swaps, on small classes.
- That all twelve classes are offered, and that a seed gives a surprise class.
- Undo, the second and third stars, saving, and everything that the page shows. Page tests play the
  whole term, and read back the cards, the counters, the tape and the reports.

The sounds are played in the tests, but nobody has listened to them. The word list was written by
hand with no dictionary to check it against, and leaves out rare words on purpose.

## The code

| In site/src | What's there |
|-|-|
| rules/ | Plain types and functions, with all the claims. Read spelling, roll, lab and lesson first |
| art/ | The portraits, the faces and the machine, in SVG |
| views/ | The page. classroom.stet holds the game that's being played |

It uses Stet's look, icons, dialog and shortcuts. It leaves out widgets/toasts, because the machine's
screen reports everything and its messages have to stay; extra/sortable, because a swap moves vowels
while the cards keep their places; and extra/undo, because its steps are private, so no claim could
say what Undo brings back.
