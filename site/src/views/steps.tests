// Steps that several screens' tests take.
import test_tabs { BrowserTab, open_tab }

pub fn example_lobby() -> BrowserTab {
  tab = open_tab("/")
  tab.click("Take a turn in the example")
  tab
}
