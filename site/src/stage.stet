// The window onto the store, with the controls for fingers on top of it.
import icons { Icon }
import ./controls { Control, Stick }
import ./game
import ./outing
import ./scene/scene { Scene }

pub view Stage() {
  <div class="controls">
    <div
      class="touchpad"
      on.pointerdown={controls.grab_stick(event)}
      on.pointermove={controls.move_stick(event)}
      on.pointerup={controls.lift(event)}
      on.pointercancel={controls.lift(event)}
    >
      <div class="stage" class.alarmed={outing.trip.temper.is_on_the_brink}><Scene/></div>
      if game.phase == :shopping and controls.stick is some(stick) { <Joystick stick={stick}/> }
    </div>
    <div class="spinners">
      <SpinButton control={:spin_left} aria-label="Spin left">
        <Icon name={icons.rotate_ccw}/>
      </SpinButton>
      <SpinButton control={:spin_right} aria-label="Spin right">
        <Icon name={icons.rotate_cw}/>
      </SpinButton>
    </div>
  </div>
}

view Joystick(stick: Stick) {
  <svg class="joystick" aria-hidden="true">
    <circle cx={stick.center.x} cy={stick.center.y} r={controls.stick_radius}/>
    <circle cx={stick.center.x + stick.tilt.x} cy={stick.center.y + stick.tilt.y} r="22"/>
  </svg>
}

// The empty on.pointermove lets the button hear a finger that slides off it and then lifts.
view SpinButton(control: Control, children: view(), ...button) {
  <button
    tabindex="-1"
    on.pointerdown={controls.press_button(control, event)}
    on.pointermove={}
    on.pointerup={controls.lift(event)}
    on.pointercancel={controls.lift(event)}
    on.contextmenu={event.prevent_default()}
    ...
  >
    children()
  </button>
}
