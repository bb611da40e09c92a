// What each kind of truck carries behind its cab.
import ../rules/truck { Truck }
import ./frame { Frame }
import ./parts { Lockers, Wheel }

// The sign on a van's side is a bolt for batteries, or else a key.
pub view VanSign(truck: Truck, frame: Frame) {
  <g transform="translate(38 {-frame.belt - 6})">
    <rect class="white" x="-27" y="-13" width="54" height="26" rx="13"/>
    if truck.has(:jump_pack) {
      <path class="warning-red" d="M 4 -17 L -11 3 h 9 L -5 18 L 11 -4 h -9 z"/>
    } else {
      <path
        class="beacon"
        d="M -5 -3 H 20 v 10 h -5 v -4 h -4 v 4 h -5 v -4 H -5 a 8 8 0 1 1 0 -6 z"
      />
      <circle class="white" cx="-13" r="2.5"/>
    }
  </g>
}

pub view TireBox(truck: Truck, frame: Frame) {
  <rect
    class="paint"
    y={-truck.inches_tall}
    width={frame.bed}
    height={truck.inches_tall - frame.floor}
    rx="7"
  />
  <rect class="white" y={-frame.floor - 24} width={frame.bed} height="7"/>
  <g transform="translate({frame.bed / 2} {38 - truck.inches_tall})">
    <circle class="knobs" r="28"/>
    <circle class="tire" r="27"/>
    <circle class="tint" r="21"/>
    <circle class="sprinkles" r="15"/>
    <circle class="shade" r="9"/>
  </g>
}

pub view ServiceBed(frame: Frame) {
  <g transform="translate(0 {-frame.belt})">
    <path class="pipe" d="M {frame.bed - 26} 0 l 14 -20 h 8 V 0"/>
    <path class="warning-red" d="M 8 0 v -12 l 4 -4 h 10 V 0 z m 3 -3 l 8 -8 m -8 0 l 8 8"/>
    <path class="beacon" d="M 26 0 v -10 h 20 V 0 z m 6 -10 v -3 h 8 v 3"/>
  </g>
  <rect class="paint" y={-frame.belt} width={frame.bed} height={frame.belt - frame.floor} rx="3"/>
  <Lockers from={2} to={frame.bed - 2} top={frame.belt - 3} bottom={frame.belt - 14}/>
}

pub view Boom(truck: Truck, frame: Frame) {
  side = min(frame.belt - 5, frame.wheel * 2 + 16)
  tip = 7 - truck.inches_tall

  if truck.body == :heavy_wrecker {
    <path
      class="chrome"
      d="M {frame.bed - 1} {-side} V {tip + 6} q 0 -10 -12 -10 v 7 q 5 0 5 5 V {-side} z"
    />
  }
  <path class="line" d="M -16 {tip} v 18"/>
  <path class="pipe" d="M -16 {tip + 18} v 4 a 4.5 4.5 0 1 1 -4.5 5"/>
  <path class="pipe" d="M {frame.bed / 3} {-side} L {frame.bed / 2 - 16} {(tip - side) / 2}"/>
  <path
    class="beacon"
    d="M {frame.bed - 4} {-side} v -7 L -11 {tip - 4} l -2 8 L {frame.bed - 26} {-side} z"
  />
  <circle class="chrome" cx="-12" cy={tip} r="5.5"/>
  <path class="pipe" d="M 4 {-frame.floor - 8} L -12 -7 H -32 l -2 -6 M -18 -7 l 1 -6"/>
  <path class="paint" d="M 0 {-frame.floor} V {8 - side} l 8 -8 H {frame.bed} V {-frame.floor} z"/>
  <path class="shade" d="M 0 {-frame.floor} v -6 H {frame.bed} v 6 z"/>
  <Lockers from={frame.bed * 2 / 3} to={frame.bed - 2} top={side - 4} bottom={frame.floor + 9}/>
  <rect class="warning-red" x="-2" y={10 - side} width="5" height="8" rx="2"/>
  if truck.has(:dollies) {
    <g transform="translate(0 {-side})"><Wheel x={12} radius={6}/><Wheel x={25} radius={6}/></g>
  }
}

pub view Deck(truck: Truck, frame: Frame) {
  deck = frame.wheel * 2 + 11

  <rect class="steel" x="6" y={-deck} width={frame.bed} height={deck - frame.floor - 2} rx="2"/>
  <Lockers from={frame.bed * 3 / 5} to={frame.bed - 2} top={deck - 10} bottom={frame.floor}/>
  <path
    class="chrome"
    d="M {frame.bed - 16} {-deck} L {frame.bed - 8} {4 - frame.roof} h 5 V {-deck} z"
  />
  <path class="paint" d="M -14 {8 - deck} l 16 -8 H {frame.bed - 2} v 8 z"/>
  <path class="tape" d="M 6 {4 - deck} H {frame.bed - 8}"/>
  <g transform="translate({frame.bed - 26} {-deck})">
    if truck.body == :bike_carrier {
      <path class="pipe" d="M -16 -8 q 4 7 10 7 q 12 0 12 -18"/>
      <path class="chrome" d="M {28 - frame.bed} 0 l -12 -27 l 5 -2 l 13 29 z"/>
    } else {
      <path class="line" d="M 0 -11 L -44 -4 a 2.5 2.5 0 1 1 -2 -3"/>
      <circle class="beacon" cy="-6" r="6"/>
      if truck.has(:skates) {
        <path class="beacon" d="M -80 0 l 16 -7 v 7 z m -20 0 l 16 -7 v 7 z"/>
      }
    }
  </g>
}

pub view Scooter(truck: Truck) {
  <Wheel x={22} radius={10}/>
  <Wheel x={86} radius={10}/>
  <rect class="paint" x="0" y="-56" width="30" height="24" rx="4"/>
  <circle class="white" cx="15" cy="-44" r="7.5"/>
  <text class="fleet-number" x="15" y="-41">"{truck.number}"</text>
  <path
    class="paint"
    d="M 4 -13 q 0 -19 20 -19 H 48 q -2 16 8 16 h 8 q 10 -2 9 -28 h 9 l 5 20 q 12 1 13 11 H 76 l -6 4 H 42 l -4 -4 z"
  />
  <rect class="tire" x="30" y="-35" width="22" height="4" rx="2"/>
  <path class="limb" d="M 42 -37 l 15 3 l 2 15 h 4"/>
  <path class="beacon" d="M 36 -35 q 0 -18 9 -18 q 7 0 5 18 z"/>
  <path class="pipe" d="M 46 -48 l 12 4 l 16 -3"/>
  <circle class="skin" cx="47" cy="-58" r="6.5"/>
  <path class="white" d="M 39.5 -55 v -3.5 a 7.5 7.5 0 0 1 7.5 -7.5 q 6 0 8 6 h -9 l -2 5 z"/>
  <circle class="white" cx="81" cy="-46" r="5.5"/>
  <circle class="pupil" cx="82.6" cy="-46" r="2.6"/>
}
