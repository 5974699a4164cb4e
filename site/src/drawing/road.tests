import test_tabs { BrowserTab, css, open_tab }

with test_tabs

fn turning(tab: BrowserTab) -> List<Text> {
  wheels: List<Text> = ["steering", "drive", "front", "rear", "dolly"]
  wheels.filter(name => tab.count(css(".on-road .wheel-turning[data-wheel={name}]")) > 0)
}

test "on dollies, none of the wagon's own wheels turn" {
  tab = open_tab("/")
  expect turning(tab) == ["steering", "drive", "dolly"]
  expect tab.attribute(css(".on-road .wheel-seized"), "data-wheel") == "rear"
  expect tab.texts(css(".on-road .weight")) == ["1,939 lb", "6,161 lb", "2,360 lb"]
}

test "on a deck, the truck's wheels bear it all" {
  tab = open_tab("/")
  tab.click("Camel flatbed")
  expect turning(tab) == ["steering", "drive"]

  // 1,700 lb is 80 inches ahead of the axle and 2,200 lb is 28 behind, which moves 354 lb forward.
  expect tab.texts(css(".on-road .weight")) == ["6,754 lb", "9,746 lb"]
}

test "a hatchback that's lifted by its nose trails on its rear wheels" {
  tab = open_tab("/")
  tab.click("The wrong end")
  tab.click("Mule light wrecker")
  expect turning(tab) == ["steering", "drive", "rear"]
  expect tab.texts(css(".on-road .weight")) == ["3,665 lb", "7,835 lb", "1,100 lb"]
}

test "a flat tire and a missing wheel are drawn" {
  tab = open_tab("/")
  expect tab.count(css(".on-road .flat, .on-road .wheel-missing")) == 0
  for fault in ["Rear tire flat", "Front wheel off"] { tab.click(fault) }
  expect tab.count(css(".on-road .flat")) == 1
  expect tab.attribute(css(".on-road .wheel-missing"), "data-wheel") == "front"
}
