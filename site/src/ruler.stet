// Measures the page. It's a port so that a test can do without it, since a test that measures
// anything has to run in Chromium.
import browser
import ./chart/opening { Frame }

// This gives none for an element that isn't showing.
pub port Ruler {
  measure(selector: Str) -> Frame?
}

pub data PageRuler {}

pub PageRuler is Ruler {
  fn measure(self, selector: Str) -> Frame? {
    box = (try document.query_selector(selector)).get_bounding_client_rect()
    if box.width > 0.0 and box.height > 0.0 {
      Frame { width: box.width, height: box.height }
    } else {
      none
    }
  }
}
