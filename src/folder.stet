// The group's shared folder.
import io
import ./library { BadLibrary, Library }

pub type Folder { top: Path }

// A file that can be read, but doesn't hold what it should.
pub data BadFile { path: Text, reason: Text }

pub BadFile is Shown {
  fn text(self) -> Text { "{@path}: {@reason}" }
}

pub fn Folder.new(top: Path) -> Folder { Folder { top } }

pub fn Folder.read_library(self) -> Library {
  path: Path = "{@top}/library.csv"
  Library.parse(io.read_text(path)) catch BadLibrary { reason } {
    fail BadFile { path: "{path.display()}", reason }
  }
}
