import ./sheet/sheet { Sheet }
import ./studies
import ./timeline { Timeline }

view Page() {
  live timeline = Timeline(studies.shy_reply)

  <main class="dark">
    <header>
      <h1>"Where Two Ripples Meet"</h1>
      <p>
        "Tap a call and an answer for two water striders. Wherever their ripples cross, they leave a line."
      </p>
    </header>
    <div class="board">
      <Sheet courtship={studies.shy_reply} instant={@timeline.at(@timeline.end())}/>
    </div>
  </main>
}
