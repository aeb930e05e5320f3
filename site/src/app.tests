import test_tabs { css, open_tab }

test "each portrait has the face of its vowel" with test_tabs {
  tab = open_tab("/")
  expect tab.texts(css("figure:has([data-mouth=a])")) == ["PACK", "PAN"]
}
