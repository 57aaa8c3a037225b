import test_tabs { css, open_tab }

test "a first visit shows the sample" with test_tabs {
  tab = open_tab("/")
  expect tab.texts(css(".maker")) == ["Noor’s Tiny Kitchen"]
  expect tab.texts(css(".top-spots strong"))
    == ["My cookbook is coming", "Midnight chili noodles", "20% off my skillet"]
  expect tab.texts(css(".more-links strong")) == ["Recipes by email", "What’s in my kitchen"]
  expect tab.texts(css(".archive small")) == ["Episode 40", "Episode 39"]
}
