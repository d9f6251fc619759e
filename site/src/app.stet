import widgets/toasts { ToastList }
import widgets/tooltips { Tooltips }
import ./controls/board { Board }
import ./controls/gallery { Gallery }
import ./controls/hint { Hint }
import ./controls/history { HistoryButtons }
import ./controls/keepsake { Keepsake }
import ./controls/lanes { Lanes }
import ./controls/pads { MuteButton, Pads }
import ./controls/sizing { Sizing }
import ./controls/steps { DanceSteps }
import ./controls/transport { Transport }
import ./controls/views { ViewSwitch }
import ./keys
import ./sound
import ./studio

view Page() {
  <main
    class="dark"
    on.keydown={keys.press(event)}
    on.keyup={studio.let_go()}
    on.pointerup={
      studio.let_go()
      sound.resume()
    }
    on.pointercancel={studio.let_go()}
  >
    <header>
      <h1>"Where Two Ripples Meet"</h1>
      <p>"Two water striders court, and their crossing ripples draft the lace."</p>
      <ViewSwitch/>
    </header>
    <Board/>
    <div class="controls">
      <section>
        <div class="heading"><h2>"Tap a call and an answer"</h2><MuteButton/></div>
        <Pads/>
      </section>
      <section>
        <div class="heading"><h2>"Nudge it"</h2><HistoryButtons/></div>
        <Lanes/>
        <Hint/>
        <DanceSteps/>
        <Transport/>
      </section>
      <section>
        <h2>"Or start from a study"</h2>
        <Gallery/>
      </section>
      <section>
        <h2>"Keep the sheet"</h2>
        <Keepsake/>
        <Sizing/>
      </section>
    </div>
    <ToastList/>
    <Tooltips/>
  </main>
}
