// What the player is holding down, and the steering that comes of it.
import ./rules/cart { Steering }
import ./rules/vector { Vector }

pub type Control = west | east | north | south | spin_left | spin_right

// Keys go by their place on the keyboard, so Shift, Caps Lock and the layout make no difference.
table control_for(code: Str) -> Control? {
  "ArrowLeft" or "KeyA"  => :west
  "ArrowRight" or "KeyD" => :east
  "ArrowUp" or "KeyW"    => :north
  "ArrowDown" or "KeyS"  => :south
  "KeyQ" or "KeyJ"       => :spin_left
  "KeyE" or "KeyL"       => :spin_right
  else                   => none
}

var held_keys = Set<Text>()

pub live steering = Steering {
  push: Vector { x: axis(:west, :east), y: axis(:north, :south) },
  twist: axis(:spin_left, :spin_right),
}

fn axis(negative: Control, positive: Control) -> F64 { pressure(positive) - pressure(negative) }

fn pressure(control: Control) -> F64 {
  if @held_keys.any(code => control_for(code) == control) { 1.0 } else { 0.0 }
}

pub fn press_key(event: KeyEvent) {
  if control_for(event.code) is none { return }
  event.prevent_default()
  @held_keys.add(event.code)
}

pub fn release_key(event: KeyEvent) { @held_keys.swap_remove(event.code) }

pub fn release_all() { @held_keys = Set<Text>() }
