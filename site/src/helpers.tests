// Steps that several files' page tests share.
import json
import test_tabs { BrowserTab, css, open_tab, wait }
import ./rules/notebook { Notebook }

// Players' saves are under this name, so the tests don't take it from the code.
const save_name = "uphill-notebook"

// Four frames a second keeps a long run quick to test.
pub fn open_page(address: Str = "/") -> BrowserTab {
  tab = open_tab(address)
  tab.set_frame_rate(4)
  wait(500ms)
  tab
}

// The address of a link with this code.
pub fn link_to(code: Str) -> Text { "/?rails={code}" }

pub fn text_of(tab: BrowserTab, selector: Str) -> Text { tab.texts(css(selector)).join(" | ") }

// All that the page says of where the run has got to.
pub fn moment(tab: BrowserTab) -> List<Text> {
  [".clock", ".gauges dd", ".posts .scored", ".segmented [aria-pressed=true]"].map(
    selector => text_of(tab, selector)
  ) + ["cx", "cy"].map(axis => tab.attribute(css(".hub"), axis) else panic("no hub"))
}

// Goes straight to the end of the run, and waits for the camera.
pub fn skip(tab: BrowserTab) {
  tab.click("Skip to the end")
  wait(2500ms)
}

// The figures under one of the two drawings. `dial` is "height" or "gap".
pub fn settings(tab: BrowserTab, dial: Str) -> Text {
  tab.texts(css(".bench-{dial} .setting")).join(" ")
}

// The figures under the lathe: the width, and then the radii from the waist out.
pub fn shape_of(tab: BrowserTab) -> Text { tab.texts(css(".sizes b")).join(" ") }

// Takes a copy of the double cone to 200; 62, 48, 34, 20, 6.
pub fn turn_a_fatter_cone(tab: BrowserTab) {
  for handle in ["Waist", "Waist", "Quarter"] { tab.press_in(handle, "up") }
  tab.press_in("Tip", "down")
}

pub fn open_lane(tab: BrowserTab, number: Int) { tab.click(css("[role=tab]:nth-child({number})")) }

// What's after "rails=" in a link to the lane as it stands.
pub fn link_of(tab: BrowserTab) -> Text {
  tab.click("Copy a link to these rails")
  (_, some(code)) = (tab.copied() else "").cut_text("rails=") else panic("no link was copied")
  code
}

pub fn setting_of(tab: BrowserTab, handle: Str) -> Int {
  tab.attribute(handle, "aria-valuenow")?.to_int() else panic("{handle} has no setting")
}

// Compare this before and after a step, to see whether the step saved anything.
pub fn save_text(tab: BrowserTab) -> Text? { tab.stored(:local, save_name) }

pub fn read_save(tab: BrowserTab) -> Notebook { json.decode<Notebook>(save_text(tab) else `{}`) }

pub fn reload_with_save(tab: BrowserTab, text: Str) {
  tab.store(:local, save_name, text)
  tab.reload()
}
