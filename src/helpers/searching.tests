// Searches the table on a screen.
import test_tabs { BrowserTab, css }
import server/scenarios { wait }

// Returns the first word in each row that's listed, which is an order's number or a resident's name
// unless `cell` picks another column.
pub fn found_on(tab: BrowserTab, search: Str, cell: Str = "tbody td:first-child") -> Text {
  tab.type(css("input[type=search]"), search)
  wait(2s)
  tab.texts(css(cell)).map(text => Text(text.cut(' ').0)).join(" ")
}
