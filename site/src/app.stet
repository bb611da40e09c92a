import ./art/side_view { Portrait }
import ./rules/fleet

view Page() {
  <main>
    <h1>"Which Truck to Send"</h1>
    <ul class="trucks">
      for truck in fleet.trucks {
        <li><Portrait truck={truck}/><h3>{truck.name}</h3></li>
      }
    </ul>
  </main>
}
