// The form that puts the call on the desk on hold.
import ../dispatch
import ../rules/callback
import ../rules/script
import ../typed_number
import ./offer { Script }

// A new key replaces the form, which drops the number that was typed in it.
pub view Hold() {
  if dispatch.must_wait { <HoldForm key={typed_number.times_dropped}/> }
}

view HoldForm() {
  var typed = ""
  var refusal: callback.Refusal? = none

  fn hold() {
    number = callback.read(@typed) catch problem {
      @refusal = problem
      return Window.focus("callback")
    }

    dispatch.hold(number)
  }

  <form class="hold" on.submit={hold()}>
    <Script sentence={script.on_hold}/>
    <label>
      "Number to call back"
      <input
        id="callback"
        autocomplete="off"
        aria-invalid={@refusal is not none}
        aria-describedby="callback-refusal"
        value={edit @typed}
        on.input={@refusal = none}
      />
    </label>
    <button class="primary">"Put on hold"</button>
    <p id="callback-refusal" class="danger" role="alert">
      if @refusal is some(problem) { {problem.reason} }
    </p>
  </form>
}
