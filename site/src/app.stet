// Greenhouse Climate Desk. This file lays out the page, whose parts are in views/.
import ./views/bay_tabs { BayTabs }
import ./views/scene { Scene }
import ./views/timeline { Timeline }
import ./views/toolbar { Toolbar }

view Page() {
  <div class="desk">
    <header class="top">
      <Toolbar/>
      <Timeline/>
    </header>
    <main>
      <div class="house"><Scene/><BayTabs/></div>
    </main>
  </div>
}
