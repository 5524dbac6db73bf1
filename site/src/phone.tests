// Measures the film on small screens, in a real browser.
import test_tabs { BoundingBox, BrowserTab, css }
import ./visitor { begin, play }

with test_tabs

const phones: List<(Int, Int)> = [(844, 390), (320, 568), (667, 375), (375, 667)]

// With nothing animated, each picture is at rest as soon as it's drawn.
fn on_a_screen(size: (Int, Int), ticket: Int) -> (BrowserTab, BoundingBox) {
  tab = begin(ticket)
  tab.resize(size.0, size.1)
  tab.set_reduced_motion(true)
  (tab, BoundingBox { x: 0.0, y: 0.0, width: F64(size.0), height: F64(size.1) })
}

// Layout is in 64ths of a pixel, so edges that meet may differ by that much.
fn is_inside(box: BoundingBox, frame: BoundingBox) -> Bool {
  slack = 1.0 / 64.0
  box.x >= frame.x - slack
    and box.y >= frame.y - slack
    and box.x + box.width <= frame.x + frame.width + slack
    and box.y + box.height <= frame.y + frame.height + slack
}

fn expect_it_fits(tab: BrowserTab, window: BoundingBox) {
  parts = tab.bounding_boxes(css(".scene, .subtitle, .seats, .caption, .hearts, .choices button"))
  expect parts.size == 12 and parts.filter(part => not is_inside(part, window)) == []
}

test "on a small phone, a silence fits before and after a glance" {
  set_time_limit(120s)
  (tab, window) = on_a_screen(phones[each(0..4)], 2)
  play(tab, "1144")
  expect tab.texts(css(".scene, .opening")) == ["Silence", "Indy is watching the film."]
  expect tab.count(css(".hearts .full")) == 2 and tab.count(css(".hearts .spent")) == 2
  expect_it_fits(tab, window)
  tab.press("1")
  expect tab.is_visible("Indy smiles, and looks right back.")
  expect_it_fits(tab, window)
}
