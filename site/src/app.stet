import icons { Icon }
import site
import widgets/toasts
import ./desk
import ./views/board { Board }
import ./views/catalog { Catalog }
import ./views/details { Details }
import ./views/facets { Facets }
import ./views/overview { Overview }
import ./views/prompt { Prompt }
import ./views/saving { UnsavedWarning }
import ./views/training { Banner, Debrief }

// The built site works from any folder.
const config = site.Config { base: "./" }

view Page() {
  <TopBar/>
  <UnsavedWarning/>
  <main class="desk">
    <div class="stage"><Banner/><Overview/><Prompt/></div>
    <Facets/>
    <div class="fleet" tabindex="-1"><Board/><Catalog/></div>
  </main>
  if desk.caller is some(caller) and desk.sent is some(truck) {
    <Debrief caller={caller} truck={truck}/>
  } else if desk.opened is some(truck) {
    <Details truck={truck}/>
  }
  <toasts.ToastList/>
}

view TopBar() {
  <header class="top-bar">
    <h1>"Which Truck to Send"</h1>
    <p>"Someone's stranded. Ask what they know, and watch the fleet sort itself."</p>
    if desk.caller is none {
      <button class="end" on.click={desk.next_practice()}>
        <Icon name={icons.graduation_cap}/>"Practice"
      </button>
      <button disabled={desk.current.is_new()} on.click={desk.start_new_call()}>
        <Icon name={icons.phone}/>"New call"
      </button>
    } else {
      <button class="end" on.click={desk.start_new_call()}>"Leave practice"</button>
    }
  </header>
}
