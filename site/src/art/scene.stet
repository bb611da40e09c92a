// The roadside as the caller has described it. Whatever isn't known is drawn as a question mark.
import ../rules/call { Call }
import ../rules/questions { Ceiling, Ground }
import ../rules/truck { Truck }
import ../rules/wording { feet_and_inches }
import ./frame { Frame }
import ./side_view { SideView }
import ./stranded { Riders, Stranded }

// The truck pulls up just short of here, where any roof begins.
const entrance = 316

pub view Scene(call: Call, truck: Truck?) {
  <div class="scene">
    <svg
      class="art"
      viewBox="0 -170 640 200"
      role="img"
      aria-label="The roadside, as the caller describes it"
    >
      <Landscape/>
      match call.fact(:ceiling) {
        some(:ceiling(ceiling)) => <Roof ceiling={ceiling}/>
        else => <UnknownRoof/>
      }
      <Surface
        ground={if call.fact(:ground) is some(:ground(ground)) { some(ground) } else { none }}
      />
      <g transform="translate({entrance + 24} 0)"><Stranded call={call}/></g>
      <g transform="translate(542 0)">
        match call.fact(:riders) {
          some(:riders(riders)) => <Riders count={riders.count}/>
          else => <UnknownRiders/>
        }
      </g>
      if truck is some(sent) {
        <Arrival key={sent.number} truck={sent} call={call}/>
      } else {
        <NoTruck/>
      }
    </svg>
  </div>
}

view Arrival(truck: Truck, call: Call) {
  <g transform="translate({entrance - 14 - Frame.of(truck).nose()} 0)">
    <g class="arriving"><SideView truck={truck}/></g>
  </g>
  if call.fact(:ceiling) is some(:ceiling(ceiling)) and ceiling.inches is some(inches) {
    <path
      class="clearance"
      class.too-low={not truck.accepts(:ceiling(ceiling))}
      d="M {entrance} {-inches} H 0"
    />
  }
}

view Landscape() {
  <g stroke="none">
    <circle class="sun" cx="60" cy="-142" r="18"/>
    <path
      class="cloud"
      d="M 150 -132 a 11 11 0 0 1 4 -21 a 16 16 0 0 1 30 -2 a 12 12 0 0 1 8 23 z"
    />
    <path
      class="cloud"
      d="M 470 -190 a 13 13 0 0 1 4 -25 a 20 20 0 0 1 38 -2 a 14 14 0 0 1 8 27 z"
    />
    <path
      class="far-hill"
      d="M -100 0 v -60 q 140 -70 290 -10 q 130 -60 270 -8 q 140 -50 280 0 V 0 z"
    />
    <path class="hill" d="M -100 0 v -24 q 200 -44 400 -6 q 200 -40 440 -4 V 0 z"/>
  </g>
}

view Roof(ceiling: Ceiling) {
  inches = ceiling.inches else return
  is_canopy = ceiling is :twelve_feet | :ten_feet

  <g transform="translate({entrance} {-inches})">
    if is_canopy {
      <path class="white" d="M 10 0 h 9 v {inches} h -9 z M 296 0 h 9 v {inches} h -9 z"/>
    } else {
      <rect class="wall" x="6" y="-84" width="420" height={inches + 84}/>
      for bay in 0..4 {
        <rect class="steel" x={58 + bay * 88} y="-66" width="72" height="30" rx="3"/>
      }
      <rect class="chrome" y="-92" width="430" height="12"/>
      <rect class="paint" color="#3b82ee" x="17" y="-66" width="30" height="30" rx="6"/>
      <text class="parking" x="32" y="-43">"P"</text>
    }
    <rect class="roof" class.canopy={is_canopy} y="-22" width="430" height="22"/>
    <rect class="beacon" y="-22" width="150" height="22"/>
    <text class="sign" x="75" y="-6">"Clearance {feet_and_inches(inches)}"</text>
  </g>
}

view Surface(ground: Ground?) {
  <g class="surface ground-{ground?.name else "unknown"}">
    <rect x="-100" width="840" height="40"/>
    if ground is none {
      for x in 80..640 by 160 { <text class="unknown small" x={x} y="22">"?"</text> }
    } else if ground == :pavement {
      <path d="M -100 16 H 740"/>
    } else {
      <path d="M -100 9 H 740 M -73 21 H 740"/>
    }
  </g>
}

view UnknownRoof() {
  <rect class="ghostly" x={entrance} y="-142" width="310" height="24" rx="5"/>
  <text class="unknown small" x={entrance + 155} y="-124">"?"</text>
}

view UnknownRiders() {
  <path class="ghostly" d="M 8 -1 v -34 q 0 -10 8 -12 a 9 9 0 1 1 8 0 q 8 2 8 12 v 34 z"/>
  <text class="unknown small" x="20" y="-17">"?"</text>
}

view NoTruck() {
  <path
    class="ghostly"
    d="M 100 -14 v -32 h 56 L 86 -80 l 4 -9 l 96 38 v -27 q 0 -8 8 -8 h 34 l 16 30 q 44 0 44 16 v 26 h -20 a 15 14 0 0 1 -30 0 h -86 a 15 14 0 0 1 -30 0 z"
  />
  <text class="unknown" x="210" y="-36">"?"</text>
}
