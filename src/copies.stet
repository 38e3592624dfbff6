// Writes corrected copies into a new folder, OUT. Nothing else changes the disk.
part out_folder, drafts, originals, permissions

import codec
import cores
import file_details
import io
import system { FsError, OpenFile }
import unix { FileControl, FileInfo, Process }
import ./access { Permissions }
import ./census { Census, Identity, Version }
import ./characters
import ./corrections { Correction }
import ./folders { parent_of }
import ./pastes { Screen }
import ./transcoder { BadLine, Target, Transcoder, text_of_copy }

// The tree, which is open only for reading, and a new folder outside it.
pub type Destination { tree: io.Folder, out: io.Folder }

// Why a name got no copy.
pub type Refusal =
  | bad_line(BadLine)
  | changed
  | unreadable(FsError)
  | unwritable(FsError)
  | too_open

// `unfinished_folders` are those in OUT that couldn't be given their permissions, or be removed.
// `private_folders` are those whose permissions would have let in others than their originals do.
pub data Conversion {
  written: List<(Text, Target)> = [],
  refused: List<(Text, Refusal)> = [],
  unfinished_folders: List<(Text, FsError)> = [],
  private_folders: List<Text> = [],
}

// Until it has its permissions, a file or a folder has to let us in, and mustn't let anyone else.
const private_file = 0o600
const private_folder = 0o700

pub fn Destination.write_all(self, planned: [Correction], census: Census) -> Conversion {
  refusals = cores.map(planned, item => @refusal_of(item))
  var conversion = Conversion {}
  for at, item in planned {
    match refusals[at] {
      none => conversion.written.push((item.path, item.target))
      some(refusal) => conversion.refused.push((item.path, refusal))
    }
  }

  // Inner folders come first, since a folder's permissions may shut us out of it.
  for folder in reverse folders.Tree.of(planned.map(item => parent_of(item.path))).numbers.keys() {
    is_finished = @finish_folder(folder, census) catch e {
      cause = match e {
        FsError(reason) => reason
        io.Error(failure) => failure.reason
      }

      conversion.unfinished_folders.push((folder, cause))
      continue
    }

    if not is_finished { conversion.private_folders.push(folder) }
  }

  conversion
}
