// Undo, Redo and Clear.
import icons { Icon }
import ../studio

pub view HistoryButtons() {
  <button
    class="ghost small icon"
    aria-label="Undo"
    data-tip="Undo"
    disabled={not studio.history.can_undo()}
    on.click={studio.go_back()}
  >
    <Icon name={icons.undo_2}/>
  </button>
  <button
    class="ghost small icon"
    aria-label="Redo"
    data-tip="Redo"
    disabled={not studio.history.can_redo()}
    on.click={studio.go_forward()}
  >
    <Icon name={icons.redo_2}/>
  </button>
  <button class="ghost small" disabled={studio.courtship.is_silent()} on.click={studio.clear()}>
    <Icon name={icons.eraser}/>"Clear"
  </button>
}
