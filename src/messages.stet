// The failures that both saving and compacting can end with.
import error
import system
import ./atlas
import ./rect { Side }

pub fn too_large() -> error.Error { error.other("the sheet would be larger than a file can be") }

pub fn still_held(width: Side, command: LogLine) -> error.Error {
  name = system.unquoted_line(atlas.sheet_name(width))
  error.other("{name} is still held; run `{command}` again once its previewer has gone")
}
