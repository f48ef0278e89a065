import test_tabs { css, wait }
import ../helpers { open_workshop, run_day }

with test_tabs

fn every_picture() -> List<Text> {
  var selectors: List<Text> = [".scene", ".sheet", ".close-up", ".chart"]
  for rack in ["Weight", "Spring", "Damper", "Link to the pen"] {
    for place in 1..=4 {
      selectors.push("[aria-label='{rack}'] .choice:nth-child({place}) canvas")
    }
  }

  selectors.map(selector => css(selector))
}

test "every picture has a pixel for each of the screen's, however often that changes" {
  set_time_limit(120s)
  tab = open_workshop()
  run_day(tab)
  expect tab.count(css("canvas")) == every_picture().size
  for density in [2.0, 3.0, 1.1, 0.5, 1.0, 2.0] {
    tab.resize(1280, 800, pixel_ratio: density)
    wait(500ms)
    for picture in every_picture() {
      area = tab.bounding_box(picture)
      for (side, length) in [("width", area.width), ("height", area.height)] {
        expect tab.attribute(picture, side)?.to_float() == (length.round() * density).round()
      }
    }
  }
}
