// Writes a letter to its file, which another editor or program may have changed meanwhile.
import file_changes { Snapshot }
import io

const marker_line = "===== My unsaved version =====\n"

// What a save does about anything in the file that this editor hasn't read or written.
pub type Choice =
  | ask
  | keep_both
  | keep_any_bytes  // Keeps both even if the file isn't text, which the editor then can't hold.
  | replace

// Why a save wrote nothing, and needs another choice.
pub type Conflict = changed | unreadable

pub Conflict is Shown {
  fn text(self) -> LogLine {
    match self {
      :changed => "The file has changed"
      :unreadable => "The file can't be read as text"
    }
  }
}

// Saves the letter, and returns any text that was kept above it. `known` is what this editor last
// read from the file or saved to it, which is none for a new letter.
pub fn write(path: Path, letter: Str, known: Text?, choice: Choice) -> Text {
  // Unless the choice is to replace it, whatever the file holds is either known or kept.
  claim before Snapshot.replace_if_unchanged(present, target, contents, _) {
    target == path
      and contents.ends_with(letter)
      and (choice is :replace or is_spared(present.bytes, known, contents))
  }

  claim before io.save(target, contents, is_durable) {
    choice is :replace and target == path and contents == letter and is_durable
  }

  claim if succeeds {
    (last Snapshot.replace_if_unchanged(_, _, contents, _) returned _
        and (contents == result + letter or (choice is :keep_any_bytes and result == "")))
      or (io.save returned _ and result == "")
  }

  claim if succeeds and choice is :ask | :replace { result == "" }

  // If another save gets in between the read and the write, this looks at the file again.
  loop {
    present = file_changes.snapshot(path) catch _ {
      if choice is not :replace { fail Conflict.unreadable }

      // This doesn't take turns with other editors, so it's only for a file that none can read.
      io.save(path, letter)
      return ""
    }

    above = bytes_above(present.bytes, letter, known, choice)
    present.replace_if_unchanged(
      path,
      above + letter.bytes,
    ) catch io.Error { reason: :changed, .. } {
      continue
    }

    return above.utf8() else ""
  }
}

spec fn is_spared(present: List<u8>?, known: Text?, contents: [u8]) -> Bool {
  present is not some(bytes)
    or (known is some(text) and bytes == text)
    or contents.starts_with(bytes)
}

fn bytes_above(present: List<u8>?, letter: Str, known: Text?, choice: Choice) -> List<u8> {
  bytes = present else return []
  if choice is :replace or bytes == letter or (known is some(text) and bytes == text) { return [] }
  if choice is not :keep_any_bytes and bytes.utf8() is none { fail Conflict.unreadable }
  if choice is :ask { fail Conflict.changed }
  line_end = if bytes.is_empty() or bytes.ends_with("\n") { "" } else { "\n" }
  concat([bytes, line_end, marker_line])
}
