// A sentence to read to the caller, and the offer of a truck that's built round one.
import icons { Icon }
import widgets/toasts
import ../desk
import ../dispatch
import ../rules/script
import ../rules/truck { Truck }
import ../rules/verdict { judge }

// What to say of a truck, and the button that sends it. A trainee may send any truck.
pub view Offer(truck: Truck) {
  is_ready = dispatch.free.has(truck) and judge(truck, desk.current) == :will_work

  <Script sentence={script.offer(truck, dispatch.free, desk.current)}/>
  if is_ready or desk.caller is not none {
    <button key={truck.number} class="primary" on.click={dispatch.send(truck)}>
      "Send {truck.name}"
    </button>
  }
}

pub view Script(sentence: Text) {
  <div class="script">
    <p class="eyebrow"><Icon name={icons.headset}/>"Read to the caller"</p>
    <button type="button" class="small" on.click={await copy_sentence(sentence)}>"Copy"</button>
    <q>{sentence}</q>
  </div>
}

fn copy_sentence(sentence: Text) {
  if await Clipboard.write(sentence) {
    toasts.show("Copied.", kind: :success)
  } else {
    toasts.show("This browser wouldn't copy it.", kind: :error)
  }
}
