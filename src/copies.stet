// Writes corrected copies into a new folder, OUT. Nothing else changes the disk.
part out_folder, drafts, originals, permissions

import codec
import cores
import file_details
import io
import system { FsError, OpenFile }
import unix { FileControl, FileInfo, Process }
import ./access { Permissions }
import ./census { Census, Identity, Version }
import ./characters
import ./corrections { Correction }
import ./folders { parent_of }
import ./pastes { DoubtfulPaste, Screen }
import ./transcoder { BadLine, Target, Transcoder, text_of_copy }

// The tree, which is open only for reading, and a new folder outside it.
pub type Destination { tree: io.Folder, out: io.Folder }

// Why a name got no copy.
pub type Refusal =
  | bad_line(BadLine)
  | doubtful_paste(DoubtfulPaste)
  | changed
  | unreadable(FsError)
  | unwritable(FsError)
  | too_open

// Why a folder in OUT wasn't given its original's permissions, or wasn't removed if it's empty.
pub type FolderProblem = failed(FsError) | too_open

pub data Conversion {
  written: List<(Text, Target)> = [],
  refused: List<(Text, Refusal)> = [],
  unfinished_folders: List<(Text, FolderProblem)> = [],
}

// Until it has its permissions, a file or a folder has to let us in, and mustn't let anyone else.
const private_file = 0o600
const private_folder = 0o700

pub fn Destination.write_all(self, planned: [Correction], census: Census) -> Conversion {
  refusals = cores.map(planned, item => @refusal_of(item))
  var conversion = Conversion {}
  for at, item in planned {
    match refusals[at] {
      none => conversion.written.push((item.path, item.target))
      some(refusal) => conversion.refused.push((item.path, refusal))
    }
  }

  // Inner folders come first, since a folder's permissions may shut us out of it.
  for folder in reverse folders.Tree.of(planned.map(item => parent_of(item.path))).numbers.keys() {
    @finish_folder(folder, census) catch e {
      problem: FolderProblem = match e {
        FolderProblem(own) => own
        io.Error(failure) => :failed(failure.reason)
        FsError(reason) => :failed(reason)
      }

      conversion.unfinished_folders.push((folder, problem))
    }
  }

  conversion
}
