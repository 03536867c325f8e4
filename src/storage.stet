// Where the diary is kept between games, and what to tell the player if that goes wrong.
import io
import settings
import system
import ./diary { Diary }
import ./diary_file { DiaryFile, Unusable }

pub type Storage =
  | in_file(DiaryFile)
  | not_wanted      // The player gave --no-diary, and needs no warning.
  | no_home_folder  // The player wants a diary, but it has nowhere to go.

pub data CantOpen { message: LogLine }

// Opens the file that the player named, or else the one in the home folder.
pub fn Storage.open(named: Path?) -> Storage {
  path = named else settings.path("HOME/.getting-up-diary") else return :no_home_folder
  file = DiaryFile.open(path) catch e {
    fail CantOpen {
      message: match e {
        Unusable(problem) => "getting-up: can't open the diary {path}: {problem.reason}"
        io.Error(failure) => "getting-up: can't open the diary {failure}"
      },
    }
  }

  :in_file(file)
}

// The diary that it opened with, or last saved.
pub fn Storage.saved(self) -> Diary {
  match self {
    :in_file(file) => file.saved
    :not_wanted | :no_home_folder => Diary.new()
  }
}

// Returns the reason to warn the player of, if the diary should have been saved and wasn't.
pub fn Storage.try_to_save(edit self, kept: Diary) -> Text? {
  match edit self {
    :in_file(file) => file.save(kept) catch e {
      return match e {
        Unusable(problem) => "{problem.reason}"
        io.Error(failure) => short_reason(failure)
      }
    }
    :not_wanted => {}
    :no_home_folder => return "there's no home folder"
  }

  none
}

// The screen has half a line for this, which leaves no room for the path.
pub fn short_reason(failure: io.Error) -> Text {
  if failure.reason is :not_file { return "it isn't a plain file" }
  io.Error { ..failure, path: "" }.unquoted().trim_prefix(": ")
}

// The line for standard error, when the player leaves with the diary unsaved for that reason.
pub fn Storage.parting_warning(self, reason: Str) -> LogLine {
  why = system.unquoted_line(reason)
  match self {
    :in_file(file) => "getting-up: the diary {file.path} wasn't saved: {why}"
    :not_wanted | :no_home_folder => "getting-up: the diary wasn't saved: {why}"
  }
}
