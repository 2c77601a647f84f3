// What the player is holding down, and the steering that comes of it.
import ./rules/cart { Steering }
import ./rules/vector { Vector }

pub type Control = west | east | north | south | spin_left | spin_right

// Keys go by their place on the keyboard, so Shift, Caps Lock and the layout make no difference.
table control_for(code: Str) -> Control? {
  "ArrowLeft" or "KeyA"  => :west
  "ArrowRight" or "KeyD" => :east
  "ArrowUp" or "KeyW"    => :north
  "ArrowDown" or "KeyS"  => :south
  "KeyQ" or "KeyJ"       => :spin_left
  "KeyE" or "KeyL"       => :spin_right
  else                   => none
}

// A drag is a joystick that's centered where it began. These are in the screen's pixels.
pub const stick_radius = 48.0

pub data Stick { pointer: Int, center: Vector, tilt: Vector = Vector {} }

var held_keys = Set<Text>()
var buttons_by_pointer = Map<Int, Control>()
pub var stick: Stick? = none

pub live steering = Steering {
  push: Vector { x: axis(:west, :east), y: axis(:north, :south) }
    + (@stick?.tilt else Vector {}) / stick_radius,
  twist: axis(:spin_left, :spin_right),
}

fn axis(negative: Control, positive: Control) -> F64 { pressure(positive) - pressure(negative) }

fn pressure(control: Control) -> F64 {
  is_held = @held_keys.any(code => control_for(code) == control)
    or @buttons_by_pointer.any((_, held) => held == control)
  if is_held { 1.0 } else { 0.0 }
}

fn is_browser_shortcut(event: KeyEvent) -> Bool { event.ctrl or event.meta or event.alt }

pub fn is_pause_key(event: KeyEvent) -> Bool {
  event.code is "KeyP" | "Escape" and not event.repeat and not is_browser_shortcut(event)
}

pub fn press_key(event: KeyEvent) {
  if control_for(event.code) is none or is_browser_shortcut(event) { return }
  event.prevent_default()
  @held_keys.add(event.code)
}

pub fn release_key(event: KeyEvent) { @held_keys.swap_remove(event.code) }

pub fn press_button(control: Control, event: PointerEvent) {
  @buttons_by_pointer[event.id] = control
}

pub fn grab_stick(event: PointerEvent) {
  if @stick is none and event.button == 0 {
    @stick = Stick { pointer: event.id, center: Vector { x: event.x, y: event.y } }
  }
}

pub fn move_stick(event: PointerEvent) {
  if edit @stick is some(held) and held.pointer == event.id {
    held.tilt = (Vector { x: event.x, y: event.y } - held.center).at_most(stick_radius)
  }
}

pub fn lift(event: PointerEvent) {
  _ = @buttons_by_pointer.swap_remove(event.id)
  if @stick?.pointer == event.id { @stick = none }
}

pub fn release_all() {
  @held_keys = Set()
  @buttons_by_pointer = Map()
  @stick = none
}
