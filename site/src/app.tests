import test_tabs { css, open_tab, wait }
import ./playing { counters, pick, screen, words }

test "the first class starts just after the accident" with test_tabs {
  tab = open_tab("/")
  expect tab.texts(css(".word")) == ["BALL", "PET", "TEN"]
  expect tab.texts(css(".name")) == ["Really B_LL", "Really P_T", "✓ I'm TEN"]
  expect tab.texts(css(".clue"))
    == ["Rings when the lesson ends", "A gentle tap on the back", "All of your fingers"]
  expect tab.is_visible("goggles for 1 more")
}

test "a swap trades vowels and faces, and uses up the pair" with test_tabs {
  tab = open_tab("/")
  tab.click("Pupil BALL")
  expect tab.texts(css(".forecast")) == ["Met in the accident", "BELL + TAN"]
  tab.click("Teacher TEN")
  expect tab.texts(css(".word")) == ["BELL", "PET", "TAN"]
  expect tab.texts(css(".body:has([data-mouth=e]) .word")) == ["BELL", "PET"]
  expect tab.texts(css(".body:has(.goggles) .word")) == ["TAN"]
  expect tab.is_visible("no goggles left")

  tab.click("Teacher TAN")
  expect tab.texts(css(".forecast")) == ["Already swapped", "TEN + PAT"]
}

test "the machine counts and prints each swap" with test_tabs {
  tab = open_tab("/")
  expect counters(tab) == ["1/3", "0", "2"]
  pick(tab, "BALL")
  expect screen(tab) == "BALL is wired up. Now pick a teacher."
  expect tab.attribute(css(".jar .face"), "data-eyes") == "a"
  pick(tab, "TEN")
  expect screen(tab) == "Zap! BELL is home. Now what about TAN?"
  pick(tab, "TAN PET")
  expect screen(tab) == "Everyone is back in the right body!"
  expect counters(tab) == ["3/3", "2", "2"]
  expect tab.texts(css(".tape li")) == ["BALL TEN → BELL TAN", "PET TAN → PAT TEN"]
}

test "the machine says why it refuses, and changes nothing" with test_tabs {
  tab = open_tab("/")
  pick(tab, "BALL PET")
  expect screen(tab) == "Refused. BALL and PET were in the accident together. Pick a teacher."
  pick(tab, "TEN")
  expect screen(tab) == "Refused. PET and TEN have the same vowels, so nothing would change."
  pick(tab, "PET BALL TEN TAN BELL")
  expect screen(tab) == "Refused. I've handled BELL and TAN before."
  expect words(tab) == "BELL PET TAN" and counters(tab) == ["1/3", "1", "2"]
}

test "a swap can be undone with someone picked, and then redone" with test_tabs {
  tab = open_tab("/")
  expect tab.is_disabled("Undo") and tab.is_disabled("Redo") and tab.is_disabled("Restart")
  pick(tab, "BALL TEN PET")
  tab.click("Undo")
  expect words(tab) == "BALL PET TEN" and tab.count(css("[aria-pressed=true].body")) == 0
  expect screen(tab) == "I've turned the clock back 1 swap."
  expect tab.count(css(".stamp, .tape li")) == 0
  tab.click("Redo")
  expect words(tab) == "BELL PET TAN" and tab.is_disabled("Redo")
}

test "a hint lights up a pair until they swap" with test_tabs {
  tab = open_tab("/")
  tab.click("Hint")
  expect screen(tab) == "Try BALL and TEN."
  pick(tab, "BALL")
  expect tab.texts(css(".is-hinted .word")) == ["BALL", "TEN"]
  pick(tab, "TEN")
  expect tab.count(css(".is-hinted")) == 0
}

test "a link opens its class, and a bad link says so" with test_tabs {
  tab = open_tab("/?class=2")
  expect words(tab) == "CHAMP DIG BOT CUT MOSS"
  tab.visit("/?class=13")
  expect tab.is_visible("There's no such class.")
  tab.click("Back to the science room")
  expect words(tab) == "BALL PET TEN"
}

test "a dead end is announced, and Rescue goes back to where there's a way home" with test_tabs {
  tab = open_tab("/?class=3")
  pick(tab, "PAN MISS BEG FLOCK MASS FLECK BOG MESS")
  expect screen(tab) == "Dead end. BEG isn't home, and has nobody left to swap with."
  tab.click("Rescue")
  expect words(tab) == "BOG PIN MASS FLECK" and tab.is_visible("Hint")
}

test "a hint finds a dead end that doesn't show yet" with test_tabs {
  tab = open_tab("/?class=3")

  // PAN can't mind the O, so BEG mustn't be the one who takes the I.
  pick(tab, "BEG MISS")
  expect screen(tab) == "Zap! They answer to BIG and MESS now."
  tab.click("Hint")
  expect screen(tab) == "There's no way home from here."
  expect tab.is_visible("Rescue")
}

test "an unfinished class is still there after a reload, and can be undone" with test_tabs {
  tab = open_tab("/?class=3")
  pick(tab, "BEG MISS PAN MESS")
  tab.visit("/?class=1")
  expect words(tab) == "BALL PET TEN"
  tab.visit("/?class=3")
  tab.reload()
  expect words(tab) == "BIG PEN MASS FLOCK"
  tab.click("Restart")
  expect words(tab) == "BEG PAN MISS FLOCK"
}

test "the next visit starts at the first unfinished class" with test_tabs {
  tab = open_tab("/")
  pick(tab, "BALL TEN TAN PET")
  expect words(tab) == "BELL PAT TEN"
  tab.reload()
  expect words(tab) == "CHAMP DIG BOT CUT MOSS"
}

test "a saved attempt that breaks the rules is dropped" with test_tabs {
  tab = open_tab("/")
  tab.store(
    :local,
    "progress",
    `{"attempts":{"1":{"swaps":[{"first":0,"second":1}],"had_help":false}}}`,
  )
  tab.reload()
  expect words(tab) == "BALL PET TEN" and counters(tab) == ["1/3", "0", "2"]
}

test "the timetable shows each class's stars, and opens the one that's chosen" with test_tabs {
  tab = open_tab("/")
  tab.click("Hint")
  pick(tab, "BALL TEN TAN PET")
  tab.click("Timetable")
  expect tab.is_visible("2 of 36 stars")
  expect tab.count(css(".classes li:first-child .earned")) == 2
    and tab.count(css(".classes .earned")) == 2
  expect tab.texts(css(".classes small"))[..4] == ["par 2", "par 3", "par 5", "par 5"]
  tab.click(css(".classes li:nth-child(4) a"))
  expect words(tab) == "BOOT PAIL BREAD MOAN" and tab.count(css("dialog")) == 0
  tab.back()
  expect words(tab) == "BALL PET TEN"
}

test "a surprise class is the same for a friend who follows its link" with test_tabs {
  tab = open_tab("/")
  tab.click("Timetable")
  tab.click("Juniors")
  expect tab.count(css(".body")) == 8
  friend = open_tab(tab.address(), browser: "friend")
  expect words(friend) == words(tab)
}

test "a finished class gets its report, and leads on to the next" with test_tabs {
  tab = open_tab("/")
  pick(tab, "BALL TEN TAN PET")
  expect tab.is_disabled("Undo") and not tab.is_visible("Class dismissed!")
  wait(2s)
  expect tab.is_visible("Class dismissed!")
  expect tab.texts(css(".marks li:has(.earned)"))
    == ["Everyone is home", "2 swaps, the fewest possible", "All your own work"]
  tab.click("Next class")
  expect words(tab) == "CHAMP DIG BOT CUT MOSS" and not tab.is_visible("Class dismissed!")
}

test "a hint still costs its star after a restart and a reload, but not the next time"
    with test_tabs {
  tab = open_tab("/?class=1")
  tab.click("Hint")
  pick(tab, "BALL TEN")
  tab.click("Restart")
  tab.reload()
  pick(tab, "BALL TEN TAN PET")
  wait(2s)
  expect tab.texts(css(".marks li:not(:has(.earned))")) == ["The machine helped"]
  tab.click("Play again")
  pick(tab, "BALL TEN TAN PET")
  wait(2s)
  expect tab.count(css(".marks .earned")) == 3
}

test "restarting before the report is due calls it off" with test_tabs {
  tab = open_tab("/")
  pick(tab, "BALL TEN TAN PET")
  tab.click("Restart")
  wait(5s)
  expect words(tab) == "BALL PET TEN" and tab.count(css("dialog")) == 0
}

test "hints lead through the whole term at par, and on to a surprise" with test_tabs {
  set_time_limit(120s)
  tab = open_tab("/")
  for par in [2, 3, 5, 5, 6, 6, 6, 8, 8, 9, 9, 10] {
    for _ in 0..par {
      tab.click("Hint")
      pick(tab, tab.texts(css(".is-hinted .word")).join(" "))
    }

    expect screen(tab) == "Everyone is back in the right body!"
    tab.click("Next")
  }

  expect tab.address().contains("class=seniors-")
  tab.click("Timetable")
  expect tab.is_visible("24 of 36 stars")
}

test "an undo cuts a flight short, and leaves nobody without a face" with test_tabs {
  tab = open_tab("/")
  pick(tab, "BALL TEN")
  expect tab.texts(css(".is-vacant .word")) == ["BELL", "TAN"] and tab.count(css(".traveller")) == 2
  tab.click("Undo")
  expect tab.count(css(".is-vacant, .flight")) == 0
  tab.click("Redo")
  expect tab.count(css(".is-vacant")) == 2
  wait(1s)
  expect tab.count(css(".is-vacant, .flight")) == 0
}

test "Names answers the clues, and is remembered" with test_tabs {
  tab = open_tab("/")
  tab.click("Names")
  tab.reload()
  expect tab.texts(css(".name")) == ["Really BELL", "Really PAT", "✓ I'm TEN"]
  tab.click("Names")
  expect tab.texts(css(".name"))[0] == "Really B_LL"
}

test "the word list can be searched" with test_tabs {
  tab = open_tab("/")
  tab.click("Words")
  expect tab.count(css(".found li")) == 130
  tab.type("Find a word", " butt")
  expect tab.texts(css(".found li")) == ["BATTER BETTER BITTER BUTTER"]
  tab.type("Find a word", "cep")
  expect tab.is_visible("The machine doesn't know any such word.")
}

test "the keys unpick, undo and redo, but not from behind a dialog" with test_tabs {
  tab = open_tab("/")
  pick(tab, "BALL TEN PET")
  tab.press("escape")
  expect screen(tab) == "Pick two to swap."
  tab.click("Rules")
  tab.press("ctrl+z")
  tab.click("Close")
  expect words(tab) == "BELL PET TAN"
  tab.reload()
  tab.press("ctrl+z")
  expect words(tab) == "BALL PET TEN"
  tab.press("ctrl+shift+z")
  expect words(tab) == "BELL PET TAN"
}

test "Mute is remembered" with test_tabs {
  tab = open_tab("/")
  expect tab.attribute("Mute", "aria-pressed") == "false"
  tab.click("Mute")
  tab.reload()
  expect tab.attribute("Mute", "aria-pressed") == "true"
}

test "the largest classes fit a phone, with the machine always in view" with test_tabs {
  tab = open_tab("/?class={each(8, 12)}")
  tab.resize(360, 700)
  expect not tab.overflows_horizontally(css("html"))
  screen_box = tab.bounding_box(css(".screen"))
  expect screen_box.y + screen_box.height < 700.0
}

test "a double click on the gold button counts as one press" with test_tabs {
  tab = open_tab("/")
  pick(tab, "BALL TEN TAN PET")
  tab.double_click(css(".help"))
  expect words(tab) == "CHAMP DIG BOT CUT MOSS" and tab.count(css(".is-hinted")) == 0

  tab.visit("/?class=3")
  pick(tab, "BEG MISS")
  tab.double_click(css(".help"))
  expect screen(tab) == "There's no way home from here."
}

test "a card shows its face, what fits it, who it has met and what stops it" with test_tabs {
  tab = open_tab("/?class=7")
  expect tab.texts(css("#seat-0 .fits .letters")) == ["EE", "OA", "OU"]
  expect tab.attribute(css("#seat-1 .face"), "data-eyes") == "o"
  expect tab.attribute(css("#seat-1 .face"), "data-mouth") == "u"
  pick(tab, "SEEP CROAK")
  expect tab.attribute(css("#seat-0 .stamp"), "data-seat") == "5"
  expect tab.attribute(css("#seat-5 .stamp"), "data-seat") == "0"
  expect tab.count(css(".stamp")) == 2 and tab.count(css(".spare svg")) == 1

  pick(tab, "SAIL")
  expect tab.texts(css(".forecast")) == [
    "SAIP isn't listed", "SOUL + PAIR", "SEAL + BAIT", "Too few goggles", "SEEL isn't listed",
    "Too few goggles",
  ]
}

test "a longer way home misses the star for par" with test_tabs {
  tab = open_tab("/?class=6")
  pick(tab, "JOG CUT JUG FIN PEP FUN PUP COT BALL CUT BULL FEN FUN CAT BIND FAN")
  wait(2s)
  expect tab.texts(css(".marks li:not(:has(.earned))")) == ["8 swaps, but it can be done in 6"]
}

test "two tabs that play at once both keep their stars" with test_tabs {
  (left, right) = (open_tab("/?class=1"), open_tab("/?class=2"))
  pick(left, "BALL TEN")
  pick(right, "DIG MOSS")
  pick(left, "TAN PET")
  pick(right, "CHAMP MISS BOT MASS")
  left.click("Timetable")
  expect left.is_visible("6 of 36 stars")
}

test "clicking at random never breaks the page" with test_tabs {
  set_time_limit(120s)
  open_tab("/?class={each("1", "5", "seniors-3")}").run_random_steps(60)
}
