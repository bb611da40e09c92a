// The parts that most trucks share.
import ./frame { Frame }

pub view Wheel(x: Int, radius: Int, is_knobby: Bool = false) {
  <g transform="translate({x} {-radius})">
    <g class="wheel">
      if is_knobby { <circle class="knobs" r={radius - 1}/> }
      <circle class="tire" r={if is_knobby { radius - 2 } else { radius }}/>
      <circle class="chrome hub" r={radius * 5 / 9}/>
      <circle class="lugs" r={radius * 3 / 10} pathLength="10"/>
    </g>
  </g>
}

// The headlight is an eye, and the grille a smile. `x` is the tip of the nose.
view Face(x: Int, y: Int) {
  <g transform="translate({x} {y})">
    <circle class="white" cx="-10" r="5.5"/>
    <circle class="pupil" cx="-8.4" r="2.6"/>
    <path class="line" d="M 0 13 q -8 1 -12 -4"/>
  </g>
}

// The outline runs back to `from`, so that a van's whole body can be one shape.
pub view Cab(frame: Frame, number: Int, from: Int) {
  screen = frame.bed + frame.cabin
  nose = frame.nose()
  (top, sill) = (6 - frame.roof, -frame.belt)

  <path class="beacon" d="M {screen - 34} {-frame.roof} v -1 q 0 -4 4 -4 h 8 q 4 0 4 4 v 1 z"/>
  <path
    class="paint"
    d="M {from} {-frame.floor} V {8 - frame.roof} q 0 -8 8 -8 H {screen - 14} q 6 0 8 5 L {screen + 4} {sill - 1} L {nose - 12} {sill + 1} q 12 1 12 12 V {-frame.floor} z"
  />
  <path class="shade" d="M {from} {-frame.floor} v -6 H {nose} v 6 z"/>
  <path class="glass" d="M {screen - 41} {sill} V {top} H {screen - 13} L {screen - 3} {sill} z"/>
  if frame.cabin > 48 {
    <rect class="glass" x={frame.bed + 7} y={top} width="24" height={sill - top} rx="2"/>
  }
  <Driver x={screen - 25} y={sill}/>
  <circle class="white" cx={screen - 28} cy={sill + 12} r="7.5"/>
  <text class="fleet-number" x={screen - 28} y={sill + 15}>"{number}"</text>
  <Face x={nose} y={sill + 11}/>
  <rect class="chrome" x={nose - 9} y={-frame.floor - 5} width="13" height="7" rx="3"/>
}

view Driver(x: Int, y: Int) {
  <g transform="translate({x} {y})">
    <path class="beacon" d="M -7 0 q 0 -5 7 -5 t 7 5 z"/>
    <circle class="skin" cy="-9" r="4.6"/>
    <path class="shade" d="M -4.6 -10.5 a 4.7 4.7 0 0 1 9.2 0 h 3.5 z"/>
  </g>
}

pub view Lockers(from: Int, to: Int, top: Int, bottom: Int) {
  count = max(1, (to - from) / 24)
  width = (to - from) / count

  for i in 0..count {
    <rect
      class="tint"
      x={from + i * width + 2}
      y={-top}
      width={width - 4}
      height={top - bottom}
      rx="2"
    />
    <path class="line" d="M {from + i * width + width / 2 - 3} {4 - top} h 6"/>
  }
}
