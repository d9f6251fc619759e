// The sheet's colors and lettering. They're set by attributes and never by a style sheet, so that a
// saved copy of the sheet looks the same by itself.
import ../pond { Voice }

pub const paper: Literal = "#123763"
pub const white: Literal = "#ffffff"
pub const pale: Literal = "#a9cdf2"
pub const print: Literal = "#12306b"
pub const lettering: Literal = "Menlo, Consolas, DejaVu Sans Mono, monospace"
pub const script: Literal = "Iowan Old Style, Palatino Linotype, Georgia, Liberation Serif, serif"

pub table color(voice: Voice) -> Literal {
  :call   => "#ffd27d"
  :answer => "#ffa9b8"
}
