// The two buttons that start a fit, and the choice of sizes.
import browser
import icons { Icon }

import ../fitting

pub view FitButtons() {
  <p class="nothing-new" role="status">
    if fitting.found_nothing { "No new tune was found, so the song stays as it is." }
  </p>
  <FitButton which={:fit} class="primary fit"><Icon name={icons.cog}/> "Fit the wheels"</FitButton>
  <FitButton which={:another}><Icon name={icons.refresh_cw}/> "Another fit"</FitButton>
  <label>
    <input
      type="checkbox"
      checked={fitting.sizes == :chosen}
      on.change={fitting.set_sizes(if checked { :chosen } else { :kept })}
    />
    "Let it choose their sizes"
  </label>
}

// It takes the focus only once it's been clicked. Leaving a field can make the page shorter, which
// would move the button out from under the press.
view FitButton(which: fitting.Button, children: view(), ...button) {
  var own: HTMLElement? = none

  fn press() {
    if @own is some(it) { it.focus() }
    fitting.run(button: which)
  }

  <button
    disabled={not fitting.can_fit}
    aria-busy={fitting.is_busy(which)}
    on.mount={@own = element}
    on.mousedown={event.prevent_default()}
    on.click={press()}
    ...
  >
    children()
  </button>
}
