// A whole truck, drawn to its real height, so that a picture can show whether it fits.
import ../rules/truck { Truck }
import ./bodies { Boom, Deck, Scooter, ServiceBed, TireBox, VanSign }
import ./frame { Frame, overhang }
import ./parts { Cab, Wheel }

// A truck by itself. A small one is enlarged a little, but still looks small beside the others.
pub view Portrait(truck: Truck) {
  (back, nose) = (-overhang(truck), Frame.of(truck).nose() + 4)
  height = (nose - back) * 3 / 8 + 50
  width = height * 2

  <svg
    class="art portrait"
    viewBox="{(back + nose - width) / 2} {2 - height} {width} {height}"
    aria-hidden="true"
  >
    <SideView truck={truck}/>
  </svg>
}

pub view SideView(truck: Truck) {
  <g class="side-view" style.color={truck.paint.color}>
    if truck.body == :scooter { <Scooter truck={truck}/> } else { <CabAndBody truck={truck}/> }
  </g>
}

view CabAndBody(truck: Truck) {
  frame = Frame.of(truck)
  is_knobby = truck.has(:knobby_tires) or truck.has(:four_wheel_drive)

  match truck.body {
    :box_van => <TireBox truck={truck} frame={frame}/>
    :pickup => <ServiceBed frame={frame}/>
    :wrecker | :heavy_wrecker => <Boom truck={truck} frame={frame}/>
    :flatbed | :bike_carrier => <Deck truck={truck} frame={frame}/>
    :van | :scooter => {}
  }
  <Cab frame={frame} number={truck.number} from={if truck.body == :van { 0 } else { frame.bed }}/>
  if truck.body == :van { <VanSign truck={truck} frame={frame}/> }
  for x in axles(truck, frame) {
    <Wheel x={x} radius={frame.wheel} is_knobby={is_knobby}/>
  }
}

fn axles(truck: Truck, frame: Frame) -> List<Int> {
  front = frame.nose() - frame.wheel - 17
  if truck.body == :heavy_wrecker { [30, 75, front] } else { [frame.bed * 3 / 8, front] }
}
