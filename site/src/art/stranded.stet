// The caller's vehicle, and the people waiting beside it.
import icons { Icon }
import ../rules/call { Call }
import ../rules/questions { Trouble, Vehicle }
import ../rules/truck { Paint }
import ./parts { Wheel }

// A vehicle's height, and where its rear and front wheels are.
table measurements(vehicle: Vehicle?) -> (Int, Int, Int) {
  some(:motorcycle) => (52, 42, 112)
  some(:suv)        => (68, 32, 122)
  some(:motorhome)  => (110, 40, 152)
  else              => (58, 32, 118)
}

pub view Stranded(call: Call) {
  vehicle = if call.fact(:vehicle) is some(:vehicle(known)) { some(known) } else { none }
  (height, rear, front) = measurements(vehicle)
  drive = call.fact(:drive)
  is_stuck = call.fact(:wheels) is some(:wheels(:stuck))

  // A caller can claim a motorhome in a basement, and it's shrunk to fit.
  headroom = if call.fact(:ceiling) is some(:ceiling(ceiling)) { ceiling.inches } else { none }
  scale = if headroom is some(inches) { min(1.0, F64(inches - 3) / F64(height)) } else { 1.0 }

  <g class="stranded" transform="scale({scale})">
    <Bodywork vehicle={vehicle}/>
    <Axle x={rear} is_driven={drive is some(:drive(:rear | :all_wheel))} is_stuck={is_stuck}/>
    <Axle x={front} is_driven={drive is some(:drive(:front | :all_wheel))} is_stuck={is_stuck}/>
    if call.fact(:trouble) is some(:trouble(trouble)) {
      <g class="bubble" transform="translate({front + 20} -72)">
        <path class="white" d="M -6 15 a 17 17 0 1 1 8 1 l -9 10 z"/>
        <g transform="translate(-11 -12)"><TroubleIcon trouble={trouble}/></g>
      </g>
    }
  </g>
}

view Bodywork(vehicle: Vehicle?) {
  match vehicle {
    some(:motorcycle) => {
      <path class="pipe" d="M 112 -14 L 97 -52 h -9 M 42 -14 H 80"/>
      <rect class="chrome" x="64" y="-30" width="26" height="18" rx="5"/>
      <path class="paint" d="M 28 -38 H 68 q 14 -14 31 -4 l 2 12 H 40 z"/>
      <rect class="tire" x="38" y="-42" width="32" height="6" rx="3"/>
    }
    some(:car) => {
      <path
        class="paint"
        d="M 0 -11 v -18 q 0 -8 16 -9 q 14 -19 34 -19 h 26 q 16 0 32 19 q 42 3 42 17 v 10 z"
      />
      <path
        class="glass"
        d="M 27 -37 q 9 -14 23 -14 h 9 v 14 z M 65 -37 v -14 h 10 q 11 0 22 14 z"
      />
    }
    some(:suv) => {
      <path class="pipe" d="M 20 -67 H 86"/>
      <path
        class="paint"
        d="M 0 -13 v -26 l 6 -21 q 1 -4 6 -4 H 96 l 16 22 l 34 3 q 8 1 8 9 v 17 z"
      />
      <path
        class="glass"
        d="M 9 -42 l 4 -16 h 22 v 16 z m 32 0 v -16 h 24 v 16 z m 30 0 v -16 h 21 l 12 16 z"
      />
    }
    some(:motorhome) => {
      <path
        class="white"
        d="M 0 -13 v -89 q 0 -8 8 -8 H 158 q 14 0 14 14 t -18 16 l 10 30 q 20 2 20 14 v 23 z"
      />
      <path class="paint" d="M 0 -34 v -12 H 179 q 5 4 5 12 z"/>
      <path
        class="glass"
        d="M 14 -62 v -26 h 40 v 26 z m 52 0 v -26 h 40 v 26 z M 126 -52 v -23 h 22 l 8 23 z"
      />
    }
    none => {
      <path
        class="tarp"
        d="M -2 -9 q -2 -26 18 -30 q 14 -19 34 -19 h 26 q 16 0 32 19 q 46 0 44 30 z"
      />
      <text class="unknown" x="68" y="-21">"?"</text>
    }
  }
}

view Axle(x: Int, is_driven: Bool, is_stuck: Bool) {
  <g class="axle" class.driven={is_driven}>
    <Wheel x={x} radius={14}/>
    if is_stuck {
      <path class="warning-red" d="M {x + 6} 0 l 9 -13 l 9 13 z m -12 0 l -9 -13 l -9 13 z"/>
    }
  </g>
}

view TroubleIcon(trouble: Trouble) {
  match trouble {
    :battery => <Icon name={icons.battery_warning}/>
    :lockout => <Icon name={icons.key_round}/>
    :fuel => <Icon name={icons.fuel}/>
    :flat | :no_spare => <Icon name={icons.life_buoy}/>
    :breakdown => <Icon name={icons.triangle_alert}/>
  }
}

const shirts: List<Paint> = [:purple, :teal, :orange, :pink, :lime]

// The first two are grown-ups, and the rest are children.
pub view Riders(count: Int) {
  for i in 0..count {
    <g
      class="rider"
      style.color={shirts[i].color}
      transform="translate({i * 20} 0) scale({if i < 2 { 1.0 } else { 0.76 }})"
    >
      <path class="limb" d="M -3.5 -3 v -22 M 3.5 -3 v -22"/>
      <path class="paint" d="M -9 -22 v -16 q 0 -9 9 -9 t 9 9 v 16 z"/>
      <circle class="skin" cy="-54" r="7.5"/>
      <path class="tire" d="M -7.5 -55 a 7.5 7.5 0 0 1 15 2 q -5 -7 -15 -2 z"/>
      <path class="line" d="M -4 -53 v 0.1 m 5 0 v 0.1"/>
    </g>
  }
}
