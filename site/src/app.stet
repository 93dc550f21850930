import widgets/tooltips

import ./views/toolbar { Toolbar }
import ./views/wheels { Wheels }

view Page() {
  <div class="page">
    <header class="masthead">
      <h1>"Cog Railway " <span>"Melody Adder"</span></h1>
      <Toolbar/>
    </header>
    <main>
      <Wheels/>
    </main>
    <tooltips.Tooltips/>
  </div>
}
