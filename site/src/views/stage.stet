// The picture of the orchard, and what the pointer does on it.
import browser
import locale
import extra/gestures
import ../paint/air { paint_air }
import ../paint/scene { Scene, paint_scene }
import ../paint/stamps
import ../rules/calendar { Week, date_of, month_of }
import ../rules/geometry { Point }
import ../rules/layout { Frame }
import ../rules/pointing { tree_at, week_at }
import ../rules/season { season_of }
import ../state/motion
import ../state/picture
import ../state/replay
import ../state/shake
import ../state/viewing
import ./bloom { Bloom }
import ./canvas { pen_for }
import ./marker { Marker }
import ./pile_labels { PileLabels }

var pointers = gestures.Pointers.new()
var taps = gestures.Taps.new()
var is_over_tree = false

// How many times the canvas has been wiped by a restart of the browser's graphics.
var wipes = 0

// The picture is painted only when something in it has changed, or has been wiped.
task repaint {
  restart on picture.frame,
    picture.trees,
    picture.closeness,
    picture.place,
    picture.piles,
    replay.day,
    shake.lean,
    shake.fall,
    @wipes,
    stamps.wipes

  await next_draw()
  pen = pen_for(document.element("canvas#orchard"), picture.frame) else return
  with_scene(scene => paint_scene(pen, scene))
}

// A scene borrows the page's state, so it can be lent but not returned.
fn with_scene<R: Owned>(look: fn(Scene) -> R) -> R {
  look(Scene {
    frame: picture.frame,
    day: replay.day,
    trees: picture.trees,
    plots: picture.plots,
    closeness: picture.closeness,
    lean: shake.lean,
    piles: picture.piles,
    fall: shake.fall,
  })
}

// The air has a canvas of its own, since it moves on every frame.
fn drift(canvas: HTMLCanvasElement) {
  while not motion.is_reduced() {
    now = await Window.next_frame()
    pen = pen_for(canvas, picture.frame) else continue
    paint_air(pen, picture.frame, season_of(replay.day), now / 1000.0)
  }
}

pub action save_picture() {
  skip if running

  image = await document.element("canvas#orchard").blob("image/png") else return
  Files.download(File([image], "orchard-{date_of(replay.day)}.png"))
}

fn watch(canvas: HTMLCanvasElement) {
  ResizeObserver(_ => {
    picture.resize(Frame { width: F64(canvas.client_width), height: F64(canvas.client_height) })
  }).observe(canvas)

  canvas.on_contextrestored(_ => @wipes += 1)
}

// Signs are painted over all the trees, so they come first.
fn tree_under(event: PointerEvent) -> Int? {
  pen = try document.element("canvas#orchard").get_context("2d")
  pixel = Point { x: event.x, y: event.y }
  with_scene(scene => scene.named_at(pen, pixel) else tree_at(scene.trees, scene.plots, pixel))
}

fn week_under(event: PointerEvent) -> Week? {
  place = try tree_under(event)
  week_at(picture.trees[place], picture.plots[place].point_under(Point { x: event.x, y: event.y }))
}

fn hover(event: PointerEvent) {
  @is_over_tree = tree_under(event) is not none
  if viewing.focus is not none and week_under(event) is some(week) { viewing.point_at(week) }
}

fn tap(event: PointerEvent) {
  // The first half of a double click changes the view, so the second wasn't aimed at what it hits.
  if @taps.is_double(event) { return }
  if viewing.focus is none {
    if tree_under(event) is some(place) { viewing.open(picture.trees[place].id) }
  } else if week_under(event) is some(week) {
    viewing.point_at(week)
    viewing.turn_to(month_of(week))
  } else if tree_under(event) is none and picture.closeness == 1.0 {
    // Until the close-up has arrived, a click on the sky may have been meant for the moving tree.
    viewing.go_back()
  }
}

fn description() -> Text {
  trees = picture.trees
    .filter(tree => not tree.twigs.is_empty())
    .map(tree => "{tree.name} has {tree.blossoms.size.with_noun("blossom", "blossoms")}.")
  "The orchard. {trees.join(" ")}"
}

pub view Stage() {
  <div class="stage">
    <canvas
      id="orchard"
      role="img"
      aria-label={description()}
      class.over-tree={@is_over_tree}
      on.mount={watch(element)}
      on.pointerdown={@pointers.press(event)}
      on.pointermove={
        if @pointers.move(event) is some(drag) { shake.tug(drag.dx) } else { hover(event) }
      }
      on.pointerup={if @pointers.lift(event) { tap(event) } else { shake.let_go() }}
      on.pointercancel={
        @pointers.cancel(event)
        shake.let_go()
      }
    ></canvas>
    <canvas id="air" aria-hidden="true" on.mount={await drift(element)}></canvas>
    <Bloom/>
    if shake.is_shaken { <PileLabels/> } else { <Marker/> }
    if replay.is_past { <When/> }
  </div>
}

view When() {
  <div class="when">
    <span>{season_of(replay.day).name}</span>
    <strong>{locale.date(date_of(replay.day), :month_and_year)}</strong>
    <button class="small" on.click={replay.return_to_today()}>"Back to today"</button>
  </div>
}
