import widgets/toasts
import widgets/tooltips

import ./scene/scene { Scene }
import ./speaker { Speaker, WebSpeaker }
import ./views/controls { Controls }
import ./views/phrase_desk { PhraseDesk }
import ./views/toolbar { Toolbar }
import ./views/tune { Tune }
import ./views/wheels { Wheels }

with Speaker = WebSpeaker {}

view Page() {
  <div class="page">
    <header class="masthead">
      <h1>"Cog Railway " <span>"Melody Adder"</span></h1>
      <Toolbar/>
    </header>
    <main>
      <div class="railway">
        <Scene/>
        <Controls/>
        <Tune/>
      </div>
      <Wheels/>
      <PhraseDesk/>
    </main>
    <toasts.ToastList/>
    <tooltips.Tooltips/>
  </div>
}
