// The picture of the table, which passes on to the bench what the pointer and the arrow keys do.
import ./bench { Bench }
import ./cursor { Cursor }
import ./grid { Cell }
import ./point { Point }
import ./viewport { Viewport }

// The style sheets ask the same question, to place the price tag.
fn is_window_tall() -> Bool { Window.matches_media("(orientation: portrait)") }

var is_tall = is_window_tall()

task follow_the_window {
  loop {
    await Window.wait_for(["resize"])
    @is_tall = is_window_tall()
  }
}

pub view Table(edit bench: Bench, is_locked: Bool, children: view()) {
  // Only the pointer that began a gesture can go on with it, so a second finger does nothing.
  var pointer: Int? = none

  var cursor = Cursor()

  // The corner from which a cut or a mend would start, if the mouse were pressed now.
  var hovered: Cell? = none

  live viewport = Viewport { area: @bench.mat.area, is_tall: @is_tall }
  live is_pointer_busy = @pointer is not none and not @bench.is_idle()

  fn point_of(event: PointerEvent) -> Point {
    @viewport.point_at(Point { x: event.x, y: event.y }, event.width, event.height)
  }

  fn press(event: PointerEvent) {
    if is_locked or @is_pointer_busy or event.button != 0 { return }
    @pointer = event.id
    @cursor = Cursor()
    @bench.press(point_of(event))
  }

  fn move(event: PointerEvent) {
    point = point_of(event)
    @hovered = if event.touch { none } else { point.kept_in(@bench.mat.area).nearest_corner() }
    if @pointer == event.id and @bench.would_follow(point) { @bench.drag(point) }
  }

  fn let_go(event: PointerEvent, is_canceled: Bool) {
    if @pointer != event.id { return }
    @pointer = none
    if is_canceled { @bench.cancel() } else { @bench.release() }
  }

  fn press_key(event: KeyEvent) {
    if is_locked or @is_pointer_busy or event.ctrl or event.meta or event.alt { return }
    is_press = event.key == " " or event.key == "Enter"
    step = arrow(event.key).map(step => @viewport.step_for(step))
    if not is_press and step is none { return }
    event.prevent_default()

    if step is some(way) {
      @cursor.step(edit @bench, way)
    } else if event.repeat {
      @cursor.show(@bench)
    } else {
      @cursor.press(edit @bench)
    }
  }

  <svg
    id="table"
    class="tool-{@bench.tool.name}"
    class.locked={is_locked}
    class.busy={not @bench.is_idle()}
    viewBox={@viewport.view_box()}
    role="application"
    aria-label="Cutting table. The arrow keys move, and Space takes hold or lets go."
    tabindex="0"
    autofocus
    on.pointerdown={press(event)}
    on.pointermove={move(event)}
    on.pointerup={let_go(event, false)}
    on.pointercancel={let_go(event, true)}
    on.pointerleave={@hovered = none}
    on.keydown={press_key(event)}
    on.blur={if @pointer is none { @bench.cancel() }}
  >
    <g transform={@viewport.transform()}>
      children()
      if not is_locked and @bench.tool != :move and @bench.is_idle() and @hovered is some(corner) {
        <circle class="hovered" cx={corner.x} cy={corner.y} r="0.11"/>
      }
      if not is_locked and @cursor.point(@bench) is some(spot) {
        <circle class="cursor" cx={spot.x} cy={spot.y} r="0.2"/>
      }
    </g>
  </svg>
}

table arrow(key: Str) -> Cell? {
  "ArrowLeft"  => Cell { x: -1, y: 0 }
  "ArrowRight" => Cell { x: 1, y: 0 }
  "ArrowUp"    => Cell { x: 0, y: -1 }
  "ArrowDown"  => Cell { x: 0, y: 1 }
  else         => none
}
