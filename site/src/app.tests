import test_tabs { css, open_tab }

with test_tabs

test "every part is labeled where it stands, and the labels add up to the total" {
  tab = open_tab("/")
  expect tab.texts(css(".part .name")) == ["Frame", "Motor", "Pipes", "Empty tank"]
  expect tab.texts(css(".part .weight")) == ["500 kg", "1,100 kg", "150 kg", "250 kg"]
  expect tab.attribute(css(".part", showing: "Motor"), "transform") == "translate(-160 0)"
  expect tab.texts(css(".gross dd")) == ["2,000 kg"]
}
