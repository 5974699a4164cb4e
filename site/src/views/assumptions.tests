import test_tabs { css, open_tab }

with test_tabs

test "a reason's number finds its rule" {
  tab = open_tab("/")
  tab.click("Ox heavy wrecker")
  expect tab.texts(css(".reasons small")) == ["Rule 3"]
  expect tab.texts(css(".rulebook li:nth-child(3)"))
    == ["Fit the lane. The Ox can't enter a narrow lane."]
}

test "the tables have the figures that the sums use" {
  tab = open_tab("/")
  tab.click("The trucks")
  expect tab.texts(css(".assumptions tbody tr:first-child td")).join(" | ")
    == "Terrier garage wrecker | 74 | 3,000 | 3,400 | 125 | 78 | 3,000 | 3,500"
  tab.click("The vehicles")
  expect tab.texts(css(".assumptions tbody tr:nth-child(2) td")).join(" | ")
    == "Wagon | all-wheel drive | 66 | 2,200 | 1,700"
}
