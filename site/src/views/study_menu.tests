import test_tabs { css, open_tab }
import ./steps { example_disputes, settle_as }

with test_tabs

test "a saved file opens in another browser, and a damaged one is refused" {
  tab = example_disputes()
  settle_as(tab, "council", "Chloé")
  for target in ["This study", "Save as a file"] { tab.click(target) }
  body = tab.downloads()[0].body

  other = open_tab("/", browser: "laptop")
  other.add_file("cut.json", "application/json", body[..100])
  other.add_file("whole.json", "application/json", body)
  other.drop_files(css(".drop-zone"), ["cut.json"])
  expect other.is_visible("That isn't a study that this page saved.")
  other.drop_files(css(".drop-zone"), ["whole.json"])
  expect other.is_visible("1 of 12 disputes settled")
}
