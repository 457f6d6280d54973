import test_tabs { css }
import ./steps { example_disputes }

with test_tabs

test "a dispute's bars are in their readers' lanes and their labels' colours" {
  tab = example_disputes()
  tab.click("Portmarrow")
  expect tab.count(css(".bar:not(.faded)")) == 3
  word = tab.bounding_box(css(".piece", text: "Portmarrow"))
  var above = word.y + word.height
  bars: List<(Text, Int)> = [
    ("Amara: Organisation", 55),
    ("Ben: Place", 150),
    ("Chloé: Organisation", 55),
  ]
  for (tip, hue) in bars {
    bar = css(".bar:not(.faded)[data-tip='{tip}']")
    expect (tab.attribute(bar, "style") else "").contains("--hue: {hue};")
    box = tab.bounding_box(bar)
    expect (box.x - word.x).abs() < 1.0 and above < box.y < above + 5.0
    above = box.y + box.height
  }
}
