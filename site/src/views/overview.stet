// The picture of the call, with the truck to send once a free one is certain.
import ../art/scene { Scene }
import ../desk
import ../dispatch
import ../rules/fleet
import ../rules/lineup
import ../rules/wording

pub view Overview() {
  live best = lineup.best(dispatch.free, desk.current)

  <figure class="overview">
    <Scene call={desk.current} truck={@best}/>
    <figcaption class.is-will_work={@best is not none}>
      <p role="status">
        if @best is some(truck) {
          <b>"Send {truck.name}. "</b>
          "{wording.plan(truck, desk.current)}, and is {truck.minutes_away} min away."
        } else if dispatch.must_wait {
          <b>"Every truck that will work is busy."</b>
        } else if lineup.group(fleet.trucks, desk.current, :might_work).is_empty() {
          <b>"Every truck is ruled out."</b>
        } else {
          <b>"No truck is certain yet. "</b>
          "Each answer fills in the picture."
        }
      </p>
      if @best is some(truck) {
        <button aria-label="Open {truck.name}" on.click={desk.open_truck(truck)}>"Open"</button>
      }
    </figcaption>
  </figure>
}
