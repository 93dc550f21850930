import widgets/toasts
import widgets/tooltips

import ./commands
import ./rules/workbench { Workbench }
import ./scene/scene { Scene }
import ./sharing
import ./speaker { Speaker, WebSpeaker }
import ./views/controls { Controls }
import ./views/help { Help }
import ./views/phrase_desk { PhraseDesk }
import ./views/toolbar { Toolbar }
import ./views/tune { Tune }
import ./views/wheels { Wheels }
import ./workshop

// Only these can change a locked wheel, so they're kept from other handlers.
claim never uses Workbench.set_locked except [wheels.press_lock]
claim never uses Workbench.open except [sharing.open_link]
claim never uses Workbench.new except [workshop.bench]
claim never uses Workbench.go except [commands.press, controls.Controls]

with Speaker = WebSpeaker {}

view Page() {
  <div class="page" on.keydown={commands.press(event)}>
    <header class="masthead">
      <hgroup>
        <h1>"Cog Railway " <span>"Melody Adder"</span></h1>
        <p>"Bumpy wheels add their heights to move one whistle."</p>
      </hgroup>
      <Toolbar/>
    </header>
    <main>
      <Scene/>
      <Controls/>
      <Tune/>
      <Wheels/>
      <PhraseDesk/>
    </main>
    if commands.is_help_open { <Help on.close={commands.set_help_open(false)}/> }
    <toasts.ToastList/>
    <tooltips.Tooltips/>
  </div>
}
