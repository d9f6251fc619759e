// The courtship that's on the board, and the earlier ones that Undo brings back.
import extra/undo { History }
import ./courtship { Courtship }
import ./playback
import ./studies

pub var courtship = studies.shy_reply
pub var title = ""
pub var history = History<Courtship>.new()

// All the changes that one drag makes are a single step for Undo.
pub var is_dragging = false

// A step goes into the history with its first real change, which may not be its first tap.
var is_step_recorded = false

// Changes the courtship as a part of the latest step.
pub fn amend(changed: Courtship) {
  if changed == @courtship { return }
  if not @is_step_recorded { @history.record(@courtship) }
  @is_step_recorded = true
  @courtship = changed
}

// Changes the courtship as a step of its own.
pub fn step_to(changed: Courtship) {
  @is_step_recorded = false
  amend(changed)
  @is_dragging = false
}

pub fn open(chosen: Courtship) {
  step_to(chosen)
  playback.unfold()
}

pub fn clear() {
  var silent = copy @courtship
  silent.silence()
  step_to(silent)
  playback.seek(0)
}

// While something is being dragged, the sheet shows how the courtship would end.
pub fn drag(change: fn(edit Courtship)) {
  var changed = copy @courtship
  change(edit changed)
  if changed == @courtship { return }
  if @is_dragging { amend(changed) } else { step_to(changed) }
  @is_dragging = true
  playback.finish()
}

pub fn let_go() {
  if @is_dragging { playback.unfold_soon() }
  @is_dragging = false
}

// Makes a change that takes just one click or key.
pub fn revise(change: fn(edit Courtship)) {
  drag(change)
  let_go()
}

pub fn go_back() {
  if @history.undo(edit @courtship) { show_restored() }
}

pub fn go_forward() {
  if @history.redo(edit @courtship) { show_restored() }
}

fn show_restored() {
  @is_dragging = false
  playback.finish()
}

pub fn rename(typed: Str) { @title = typed }
