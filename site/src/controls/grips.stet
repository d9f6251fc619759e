// Follows each pointer from its press until it's lifted, and tells a tap from a drag. The board and
// each lane keep their own Grips, whose `T` says what a pointer has taken hold of.
import vectors { Vec2, vec2 }

// How far a press may wander and still be a tap.
pub type Slack = wide | narrow

// These are the screen's pixels, however large the page is drawn. A narrow slack is for what slides
// along a ruler, so only a sideways move uses it up.
fn Slack.is_used_up(self, moved: Vec2<F64>) -> Bool {
  match self {
    :wide => moved.length() >= 8.0
    :narrow => moved.x.abs() >= 2.0
  }
}

type Grip<T> { held: T, slack: Slack, from: Vec2<F64>, is_drag: Bool = false }

pub type Grips<T> { by_pointer: Map<Int, Grip<T>> }

pub fn Grips.new<T>() -> Grips<T> { Grips { by_pointer: Map() } }

pub fn Grips.pointers(self) -> List<Int> { @by_pointer.keys() }
pub fn Grips.is_empty(self) -> Bool { @by_pointer.is_empty() }

// Returns false for any button but the main one, which takes hold of nothing.
pub fn Grips.take_hold(edit self, take held: T, slack: Slack, event: PointerEvent) -> Bool {
  if event.button != 0 { return false }
  @by_pointer[event.id] = Grip { held, slack, from: on_screen(event) }
  true
}

// Once a press is a drag, it stays one. This then returns what it holds, and how far it has moved.
pub fn Grips.follow<T: Copy>(edit self, event: PointerEvent) -> (T, Vec2<F64>)? {
  edit grip = try @by_pointer.get(event.id)
  moved = on_screen(event) - grip.from
  if grip.slack.is_used_up(moved) { grip.is_drag = true }
  if grip.is_drag { (grip.held, moved) } else { none }
}

// Returns what was tapped, or none if the press was a drag or had lost its grip.
pub fn Grips.release<T: Copy>(edit self, event: PointerEvent) -> T? {
  grip = try @by_pointer.swap_remove(event.id)
  if grip.is_drag { none } else { grip.held }
}

// These end presses as neither taps nor drags.
pub fn Grips.cancel(edit self, event: PointerEvent) { _ = @by_pointer.swap_remove(event.id) }
pub fn Grips.cancel_all(edit self) { @by_pointer.clear() }

fn on_screen(event: PointerEvent) -> Vec2<F64> { vec2(event.client_x, event.client_y) }
