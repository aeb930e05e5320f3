// What outlasts a reload, and what happens when it can't be saved or read.
import test_tabs { css, open_tab }
import ./rules/samples { designed }
import ./steps/classes { boats_link, link_to, pups_link }
import ./steps/in_class { counters, follow_hint, pick, words }
import ./steps/in_timetable { my_classes }

with test_tabs

test "an unfinished class is still there after a reload, and can be undone" {
  tab = open_tab("/?class=3")
  pick(tab, "BEG MISS PAN MESS")
  tab.visit("/?class=1")
  expect words(tab) == "BALL PET TEN"
  tab.visit("/?class=3")
  tab.reload()
  expect words(tab) == "BIG PEN MASS FLOCK"
  tab.click("Restart")
  expect words(tab) == "BEG PAN MISS FLOCK"
}

test "the next visit starts at the first unfinished class" {
  tab = open_tab("/")
  pick(tab, "BALL TEN TAN PET")
  expect words(tab) == "BELL PAT TEN"
  tab.reload()
  expect words(tab) == "CHAMP DIG BOT CUT MOSS"
}

test "once all twelve classes have stars, the next visit starts at the first" {
  tab = open_tab("/?class=5")
  best = List.filled_by(12, at => "\"{at + 1}\":{1 + at % 3}").join(",")
  tab.store(:local, "progress", "\{\"best\":\{{best}}}")
  tab.visit("/")
  expect tab.texts(css(".bar h2")) == ["1. The Accident"]
  tab.click("Timetable")
  expect tab.is_visible("24 of 36 stars")
}

test "an attempt belongs to the class, whatever title its link has" {
  design = designed("CAT HOT", "COT HAT", "BIG PUP", 2)
  tab = open_tab(link_to(design, title: "One"))
  pick(tab, "COT PUP")
  tab.visit(link_to(design, title: "Two"))
  expect words(tab) == "CUT HAT BIG POP" and counters(tab) == ["1/4", "1", "5"]
}

test "an attempt at a kept class outlasts 41 surprise classes, and one that isn't kept doesn't" {
  set_time_limit(240s)
  tab = open_tab(boats_link())
  tab.click("Mute")
  tab.click("Keep")
  pick(tab, "COT BAG")
  tab.visit(pups_link())
  pick(tab, "COT PUP")
  for seed in 0..41 {
    tab.visit("/?class=infants-{seed}")
    follow_hint(tab)
  }

  tab.visit(boats_link())
  expect words(tab) == "CAT HAT BEAT MOAN BOG LOAD"
  tab.visit(pups_link())
  expect words(tab) == "COT HAT BIG PUP"
}

test "a saved attempt that breaks the rules is dropped" {
  tab = open_tab("/")
  tab.store(
    :local,
    "progress",
    `{"attempts":{"1":{"swaps":[{"first":0,"second":1}],"had_help":false}}}`,
  )
  tab.reload()
  expect words(tab) == "BALL PET TEN" and counters(tab) == ["1/3", "0", "2"]
}

test "a page from before classes could be kept can't wipe them out" {
  tab = open_tab(boats_link())
  tab.click("Keep")
  pick(tab, "COT BAG")
  tab.store(:local, "progress", `{"best":{"1":3},"attempts":{}}`)
  tab.reload()
  expect my_classes(tab) == ["Boats, par 4, 0 stars"] and counters(tab)[1] == "1"
}

test "a class can be played to the end when nothing can be saved" {
  tab = open_tab("/?class=2")
  pick(tab, "DIG MOSS")
  tab.set_storage_full(true)
  pick(tab, "CHAMP MISS")
  expect tab.is_visible("Your changes couldn't be saved on this device.")
  pick(tab, "BOT MASS")
  expect words(tab) == "CHIMP DOG BAT CUT MOSS"
}

test "Keep doesn't say that it worked, or lose the attempt, when nothing can be saved" {
  tab = open_tab(boats_link())
  pick(tab, "COT BAG")
  expect tab.stored(:local, "my-classes") is none
  tab.set_storage_full(true)
  tab.click("Keep")
  expect tab.is_visible("Your changes couldn't be saved on this device.")
  expect tab.count(css(".toast")) == 0
  tab.reload()
  expect counters(tab)[1] == "1"
}
