// The hint under the beats.
import ../studio

const about_ruler = "Click the ruler to add a beat, and double-click a beat to remove it."

// Both views' hints take up the same room, so that switching moves no pad on a scrolled page.
pub view Hint() {
  <div class="hint">
    <small class.unseen={studio.is_print}>
      "Drag a beat, the bar that ties them, or a starting mark on the pond. {about_ruler}"
    </small>
    <small class.unseen={not studio.is_print}>
      "Drag a beat or the bar under it. The starting marks are on the blueprint. {about_ruler}"
    </small>
  </div>
}
