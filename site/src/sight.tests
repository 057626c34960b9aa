// What a player can see in a window of a given height, for the page tests to share.
import test_tabs { BoundingBox, BrowserTab, css }

// Whether all of a box is between the top and the bottom of the window.
pub fn is_in_view(box: BoundingBox, height: Int) -> Bool {
  0.0 <= box.y and bottom_of(box) <= F64(height)
}

// Whether a part of the transcript is in view, with none of it behind the chart or scrolled out of
// the transcript's pages.
pub fn is_readable(tab: BrowserTab, box: BoundingBox, height: Int) -> Bool {
  pages = tab.bounding_box(css(".pages"))
  is_in_view(box, height)
    and is_clear_of_desk(tab, box)
    and pages.y <= box.y
    and bottom_of(box) <= bottom_of(pages)
}

// A window over 896 wide has the transcript beside the desk, and any other has it below.
fn is_clear_of_desk(tab: BrowserTab, box: BoundingBox) -> Bool {
  desk = tab.bounding_box(css(".desk"))
  is_wide = tab.bounding_box(css("html")).width > 896.0
  if is_wide { desk.x + desk.width <= box.x } else { bottom_of(desk) <= box.y }
}

fn bottom_of(box: BoundingBox) -> F64 { box.y + box.height }
