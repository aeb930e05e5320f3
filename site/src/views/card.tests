import test_tabs { BoundingBox, css, open_tab, wait }
import ../steps/in_class { pick }

with test_tabs

fn is_within(inner: BoundingBox, outer: BoundingBox) -> Bool {
  inner.x >= outer.x and inner.x + inner.width <= outer.x + outer.width
}

test "the first class starts just after the accident" {
  tab = open_tab("/")
  expect tab.texts(css(".word")) == ["BALL", "PET", "TEN"]
  expect tab.texts(css(".name")) == ["Really B_LL", "Really P_T", "✓ I'm TEN"]
  expect tab.texts(css(".clue"))
    == ["Rings when the lesson ends", "A gentle tap on the back", "All of your fingers"]
  expect tab.is_visible("goggles for 1 more")
}

test "a swap trades vowels and faces, and uses up the pair" {
  tab = open_tab("/")
  tab.click("Pupil BALL")
  expect tab.texts(css(".forecast")) == ["Both pupils", "BELL + TAN"]
  tab.click("Teacher TEN")
  expect tab.texts(css(".word")) == ["BELL", "PET", "TAN"]
  expect tab.texts(css(".body:has([data-mouth=e]) .word")) == ["BELL", "PET"]
  expect tab.texts(css(".body:has(.goggles) .word")) == ["TAN"]
  expect tab.is_visible("no goggles left")

  tab.click("Teacher TAN")
  expect tab.texts(css(".forecast")) == ["Already swapped", "TEN + PAT"]
}

test "an undo cuts a flight short, and leaves nobody without a face" {
  tab = open_tab("/")
  pick(tab, "BALL TEN")
  expect tab.texts(css(".is-vacant .word")) == ["BELL", "TAN"] and tab.count(css(".traveller")) == 2

  // The first traveller leaves BALL, so it's the A.
  expect tab.attribute(css(".bolt + .traveller .face"), "data-mouth") == "a"
  tab.click("Undo")
  expect tab.count(css(".is-vacant, .flight")) == 0
  tab.click("Redo")
  expect tab.count(css(".is-vacant")) == 2
  wait(1s)
  expect tab.count(css(".is-vacant, .flight")) == 0
}

test "a card shows its face, what fits it, who it has met and what stops it" {
  tab = open_tab("/?class=7")
  expect tab.texts(css("#seat-0 .fits .letters")) == ["EE", "OA", "OU"]
  expect tab.attribute(css("#seat-1 .face"), "data-eyes") == "o"
  expect tab.attribute(css("#seat-1 .face"), "data-mouth") == "u"
  pick(tab, "SEEP CROAK")
  expect tab.attribute(css("#seat-0 .stamp"), "data-seat") == "5"
  expect tab.attribute(css("#seat-5 .stamp"), "data-seat") == "0"
  expect tab.count(css(".stamp")) == 2 and tab.count(css(".spare svg")) == 1

  pick(tab, "SAIL")
  expect tab.texts(css(".forecast")) == [
    "SAIP isn't listed", "SOUL + PAIR", "SEAL + BAIT", "Too few goggles", "SEEL isn't listed",
    "Too few goggles",
  ]
}

test "long words and forecasts stay on their cards, and hide no face or clue" {
  set_time_limit(120s)
  (width, height) = each((360, 700), (390, 800), (800, 380), (1280, 800))
  tab = open_tab("/?class=8")
  tab.resize(width, height)
  pick(tab, "JINGLE")
  expect tab.count(css(".forecast")) == 8
  expect not tab.overflows_horizontally(css(".forecast"))
  for seat in [0, 1, 2, 4, 5, 6, 7, 8] {
    card = tab.bounding_box(css("#seat-{seat}"))
    expect is_within(tab.bounding_box(css("#seat-{seat} .word .letters")), card)
    forecast = tab.bounding_box(css("#outlook-{seat}"))
    expect not tab.bounding_boxes(css("#seat-{seat} :is(.photo, .word, .tag)"))
      .any(part => part.overlaps(forecast))
  }
}
