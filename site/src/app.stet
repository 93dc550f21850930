import widgets/tooltips

import ./scene/scene { Scene }
import ./speaker { Speaker, WebSpeaker }
import ./views/controls { Controls }
import ./views/toolbar { Toolbar }
import ./views/tune { Tune }
import ./views/wheels { Wheels }

with Speaker = WebSpeaker {}

view Page() {
  <div class="page">
    <header class="masthead">
      <h1>"Cog Railway " <span>"Melody Adder"</span></h1>
      <Toolbar/>
    </header>
    <main>
      <div class="railway">
        <Scene/>
        <Controls/>
        <Tune/>
      </div>
      <Wheels/>
    </main>
    <tooltips.Tooltips/>
  </div>
}
