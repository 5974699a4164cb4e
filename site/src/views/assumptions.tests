import test_tabs { css, open_tab, role }
import ../readback { figures }

with test_tabs

test "a reason's number finds its rule" {
  tab = open_tab("/")
  tab.click("Ox heavy wrecker")
  expect tab.texts(css(".reasons small")) == ["Rule 3"]
  expect tab.texts(css(".rulebook li:nth-child(3)"))
    == ["Fit the lane. The Ox can't enter a narrow lane."]
}

test "the tables have the figures that the sums use" {
  tab = open_tab("/")
  tab.click("The trucks")
  expect tab.texts(css(".assumptions tbody tr:first-child td")).join(" | ")
    == "Terrier garage wrecker | 74 | 3,000 | 3,400 | 125 | 78 | 3,000 | 3,500"
  tab.click("The vehicles")
  expect tab.texts(css(".assumptions tbody tr:nth-child(2) td")).join(" | ")
    == "Wagon | all-wheel drive | 66 | 2,200 | 1,700"
}

test "every figure in the low garage's sums is given" {
  tab = open_tab("/")
  var given = List<Int>()
  for topic in tab.texts(role(:tab)) {
    tab.click(topic)
    given.extend(figures(tab, ".assumptions td"))
  }

  (steering, time, height) = ([6400, 1700, 80, 2200, 108, 210], [16, 3, 10], [66, 12, 128, 108])
  for sum in [steering[..], time[..], height[..]] {
    expect sum.filter(figure => not given.has(figure)) == []
  }
}
