// How the tree is first shown: whole if its names can then be read, and otherwise zoomed in on the
// person who died.
import extra/zoomable/zoom { Zoom }
import ./layout { Card, Chart, card_height }

const least_name = 11.0

// This is a little more, since a scroll bar can narrow the frame after it has been measured.
const zoomed_name = 12.0

// In pixels. With no zoom, the tree is in its middle, and is shrunk to its width if need be.
pub data Frame { width: F64, height: F64 }

// The size on the screen of one of the chart's pixels, once it's zoomed in.
pub fn readable_size(smallest_name: Int) -> F64 { zoomed_name / F64(smallest_name) }

pub fn zoom_for(chart: Chart, smallest_name: Int, frame: Frame) -> Zoom {
  fitted = fitted_size(chart, frame)
  if fitted * F64(smallest_name) >= least_name { return Zoom.new() }

  deceased =
    chart.cards.first_where(card => card.subject == :deceased) else panic("someone has died")
  centered_on(deceased, chart, frame, readable_size(smallest_name) / fitted)
}

// The card is as near the middle as it can be without the frame going off the tree.
pub fn centered_on(card: Card, chart: Chart, frame: Frame, scale: F64) -> Zoom {
  fitted = fitted_size(chart, frame)
  x = middle(F64(card.x) * fitted, F64(chart.width) * fitted, frame.width, scale)
  y = middle(
    F64(card.y + card_height / 2) * fitted,
    F64(chart.height) * fitted,
    frame.height,
    scale,
  )
  Zoom.new(scale: scale, x: x, y: y)
}

fn fitted_size(chart: Chart, frame: Frame) -> F64 { min(frame.width / F64(chart.width), 1.0) }

// What to put in the middle of the frame, along one direction, as a share of its length.
fn middle(point: F64, tree: F64, frame: F64, scale: F64) -> F64 {
  room = max(tree - frame / scale, 0.0) / 2.0
  0.5 + (point - tree / 2.0).clamp(-room, room) / frame
}
