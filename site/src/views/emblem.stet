// Small pictures of what grows on a tree, by the same painters as the tree itself.
import browser
import ../paint/brush { Pen, placed }
import ../paint/ornaments
import ../rules/geometry { Point }

pub type Kind =
  | blossom
  | leaf
  | peach
  | open_fan
  | folded_fan
  | shelter
  | lantern
  | small_lantern
  | frost

pub view Emblem(kind: Kind) {
  <canvas
    class="emblem"
    data-kind={kind.name}
    key={kind}
    width="78"
    height="78"
    aria-hidden="true"
    on.mount={keep_painted(element, kind)}
  ></canvas>
}

// A canvas comes back blank when the browser's graphics restart.
fn keep_painted(canvas: HTMLCanvasElement, kind: Kind) {
  paint(canvas, kind)
  canvas.on_contextrestored(_ => paint(canvas, kind))
}

fn paint(canvas: HTMLCanvasElement, kind: Kind) {
  pen = canvas.get_context("2d") else return
  match kind {
    :blossom => ornaments.paint_blossom(pen, Point { x: 39.0, y: 39.0 }, 0.0, 4.0, :blush)
    :leaf => at(pen, 62.0, 2.0, () => ornaments.paint_sprig(pen))
    :peach => at(pen, 4.0, 3.2, () => ornaments.paint_peach(pen))
    :open_fan => at(pen, 57.0, 2.0, () => ornaments.paint_fan(pen, 1.0))
    :folded_fan => at(pen, 62.0, 2.6, () => ornaments.paint_fan(pen, 0.0))
    :shelter => at(pen, 39.0, 1.08, () => ornaments.paint_shelter(pen))
    :lantern => at(pen, -3.0, 2.8, () => ornaments.paint_lantern(pen, is_lit: false))
    :small_lantern =>
      at(pen, 6.0, 2.8, () => ornaments.paint_small_lantern(pen, Point { y: 12.0 }, is_lit: false))
    :frost => at(pen, 39.0, 2.8, () => ornaments.paint_snowflake(pen))
  }
}

fn at(pen: Pen, y: F64, scale: F64, draw: fn()) {
  placed(pen, Point { x: 39.0, y }, 0.0, scale, draw)
}
