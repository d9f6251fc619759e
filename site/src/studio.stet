// The courtship that's on the board.
import ./playback
import ./courtship { Courtship }
import ./studies

pub var courtship = studies.shy_reply

pub fn open(chosen: Courtship) {
  @courtship = chosen
  playback.unfold()
}

pub fn amend(changed: Courtship) { @courtship = changed }
