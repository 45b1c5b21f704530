import test_tabs { css }
import ../helpers { open_with }

test "each range is drawn at its place in the book" with test_tabs {
  tab = open_with("fog, ix, 51-100, 151-200f, plate 900")
  expect tab.texts(css(".scale span")) == ["page 1", "200"]
  strip = tab.bounding_box(css(".strip"))
  percentages = tab.bounding_boxes(css(".strip span")).map(box => {
    ((100.0 * (box.x - strip.x) / strip.width).round(), (100.0 * box.width / strip.width).round())
  })

  expect percentages == [(25.0, 25.0), (75.0, 25.0)]
  expect tab.count(css(".strip .marked")) == 1 and tab.count(css(".strip .marked:last-child")) == 1
}
