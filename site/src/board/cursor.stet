// The minute that the tanks' gauges show. It follows the pointer over the board, and otherwise
// rests where it was last pinned.
import ../rules/calendar { Minute }

pub var pinned: Minute = 720
var hovered: Minute? = none

pub live minute: Minute = @hovered else @pinned

pub fn pin(at: Minute) { (@pinned, @hovered) = (at, none) }

pub fn hover(at: Minute?) { @hovered = at }
