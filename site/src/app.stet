import icons { Icon }
import widgets/toasts
import ./desk
import ./views/catalog { Catalog }
import ./views/details { Details }
import ./views/facets { Facets }
import ./views/overview { Overview }
import ./views/prompt { Prompt }

view Page() {
  <TopBar/>
  <main class="desk">
    <div class="stage"><Overview/><Prompt/></div>
    <Facets/>
    <div class="fleet"><Catalog/></div>
  </main>
  if desk.opened is some(truck) { <Details truck={truck}/> }
  <toasts.ToastList/>
}

view TopBar() {
  <header class="top-bar">
    <h1>"Which Truck to Send"</h1>
    <p>"Someone's stranded. Ask what they know, and watch the fleet sort itself."</p>
    <button class="end" disabled={desk.current.given().is_empty()} on.click={desk.start_new_call()}>
      <Icon name={icons.phone}/>"New call"
    </button>
  </header>
}
