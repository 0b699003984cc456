// The animated part of the picture.
import ./animation { Loop }
import ./body { Point }
import ./drawing { Block, View }
import ./figure
import ./performance { Performance }

const height = 620.0
const center = Point { x: drawing.width / 2.0, y: 300.0 }
const radius = 290.0

pub fn draw(played: Performance) -> Block {
  performer = played.routine.performer
  counts = played.timeline.counts()
  clock = Loop { counts, seconds: performer.seconds(counts) }
  view = figure.view_within(performer, center, radius)
  Block {
    markup: "{drawing.panel(drawing.width, height)}{figure.draw(played, view, clock)}",
    height,
  }
}
