// The other lines whose calls were moved by the last change, if that was to save some counts.
import ./rules/moved_lines { MovedLine }
import ./saving

var posted = List<MovedLine>()
var posted_at = 0

pub live lines = if @posted_at == saving.revision { @posted } else { [] }

pub fn post(moved: List<MovedLine>) { (@posted, @posted_at) = (moved, saving.revision) }
