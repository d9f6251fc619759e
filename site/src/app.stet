import ./controls/gallery { Gallery }
import ./controls/pads { Pads }
import ./controls/transport { Transport }
import ./keys
import ./playback
import ./sheet/sheet { Sheet }
import ./studio

view Page() {
  <main class="dark" on.keydown={keys.press(event)}>
    <header>
      <h1>"Where Two Ripples Meet"</h1>
      <p>"Two water striders are courting. Wherever a call crosses an answer, it leaves a line."</p>
    </header>
    <div class="board">
      <Sheet courtship={studio.courtship} instant={playback.instant}/>
    </div>
    <div class="controls">
      <section>
        <h2>"Tap a call and an answer"</h2>
        <Pads/>
      </section>
      <Transport/>
      <section>
        <h2>"Or borrow one"</h2>
        <Gallery/>
      </section>
    </div>
  </main>
}
