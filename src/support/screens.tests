// What people do and see on the page.
import test_tabs { BrowserTab, TabStorageArea, css }
import server/scenarios { wait }

// The button takes no press for the text's first two seconds.
pub fn put_text_away(tab: BrowserTab) {
  wait(2s)
  tab.click("I have it. Put it away")
}

// Whether anything that the tab's browser has stored has this text in it.
pub fn is_stored(tab: BrowserTab, text: Str) -> Bool {
  TabStorageArea.all.any(area => {
    tab.stored_keys(area).any(key => (tab.stored(area, key) else never).contains(text))
  })
}

// The totals' heading and rows, each with "|" between its cells.
pub fn lines_in(tab: BrowserTab) -> List<Text> {
  columns = tab.count(css(".totals thead tr > *"))
  tab.texts(css(".totals tr > *")).chunks(columns).map(row => row.join("|"))
}
