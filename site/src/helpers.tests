import test_tabs { BrowserTab, css }

// Spaces are numbered from 1, as the page does aloud.
pub fn space(street: Str, number: Int) -> Text { css(".space[aria-label*='{street} {number},']") }

pub fn write(tab: BrowserTab, street: Str, number: Int, text: Str) {
  tab.click(space(street, number))
  tab.type("Type words", text)
  tab.press("enter")
}

// What's drawn on a street, in alphabetical order.
pub fn built_on(tab: BrowserTab, street: Str) -> List<Text> {
  scenes = labels(tab, ".scene[aria-label$='{street}']")
  scenes.map(label => label.replace(", on {street}", "")).sorted()
}

// The labels of the elements that match, which have to be siblings.
pub fn labels(tab: BrowserTab, selector: Str) -> List<Text> {
  List.filled_by(tab.count(css(selector)), index => {
    tab.attribute(css(":nth-child({index + 1} of {selector})"), "aria-label") else ""
  })
}
