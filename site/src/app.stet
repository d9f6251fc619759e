import ./controls/gallery { Gallery }
import ./controls/transport { Transport }
import ./playback
import ./sheet/sheet { Sheet }
import ./studio

view Page() {
  <main class="dark">
    <header>
      <h1>"Where Two Ripples Meet"</h1>
      <p>"Two water striders are courting. Wherever a call crosses an answer, it leaves a line."</p>
    </header>
    <div class="board">
      <Sheet courtship={studio.courtship} instant={playback.instant}/>
    </div>
    <div class="controls">
      <Transport/>
      <section>
        <h2>"Or borrow one"</h2>
        <Gallery/>
      </section>
    </div>
  </main>
}
