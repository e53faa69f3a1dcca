// File names as people read them.
import system
import unicode

// Some text, and the number after it. Numbers compare by their length first, so they can be of any
// size.
pub data Piece { text: Text, digit_count: Size, digits: Text }
pub Piece is Ordered

// Orders names as a file browser does: without regard to case, and "Level 9" before "Level 10".
pub fn sort_key(name: Str) -> List<Piece> {
  var pieces = List<Piece>(), text = "", digits = ""
  for letter in unicode.lower(name).chars {
    if letter.is_digit() {
      if digits == "0" { digits.clear() }
      digits.push_char(letter)
      continue
    }

    if not digits.is_empty() {
      pieces.push(Piece { text, digit_count: digits.size, digits })
      (text, digits) = ("", "")
    }

    text.push_char(letter)
  }

  pieces + [Piece { text, digit_count: digits.size, digits }]
}

// Whether two names differ only in their numbers, as "Level 2" and "Level 3" do. Bare numbers
// don't count, since "03" may well belong in "2027".
pub fn are_in_series(first: Str, second: Str) -> Bool {
  pattern = without_numbers(first)
  pattern.has('/') and pattern != "/" and pattern == without_numbers(second)
}

// Puts a slash, which no name has, in place of each number.
fn without_numbers(name: Str) -> Text {
  sort_key(name)
    .map(piece => if piece.digits.is_empty() { piece.text } else { "{piece.text}/" })
    .join("")
}

const filing_words: List<Text> = [
  "archive", "archived", "archives", "backup", "backups", "completed", "done", "obsolete", "old",
  "recycle", "superseded", "trash", "void",
]

const separators = ascii_set_where(c => not c.is_letter())

// Whether a folder's name says that things are put away in it.
pub fn is_for_filing(name: Str) -> Bool {
  name.lower_ascii().split_in(separators).any(word => filing_words.any(known => known == word))
}

// Whether an editor might rename a file to this. The backup names of plan.dwg are plan.bak,
// plan.dwg.bak and plan.dwg~.
pub fn is_backup_of(backup: Str, name: Str) -> Bool {
  if backup == name { return false }
  if backup.strip_suffix("~") == name { return true }
  stem = backup.strip_suffix(".bak") else return false
  stem == name or (stem == name.cut_last('.').0 and not stem.is_empty())
}

const max_name_bytes = 255  // This is Linux's limit.
const max_extension_bytes = 16

// Returns a name such as "plan (put back).pdf", for an entry whose own name is taken. A file keeps
// its extension, so that it still opens.
pub fn spare(name: Str, attempt: Int, is_folder: Bool) -> Text {
  mark = if attempt == 1 { " (put back)" } else { " (put back {attempt})" }
  (stem, ending) = name.cut_last('.')
  if not is_folder
      and not stem.is_empty()
      and ending is some(extension)
      and size_on_disk(extension) <= max_extension_bytes {
    shortened_to_fit(stem, "{mark}.{extension}")
  } else {
    shortened_to_fit(name, mark)
  }
}

// Returns a name without the marks that `spare` adds.
pub fn unmarked(name: Str) -> Text {
  (stem, some(marked)) = name.cut_text(" (put back") else return name
  (_, some(ending)) = marked.cut(')') else return name
  "{stem}{unmarked(ending)}"
}

fn shortened_to_fit(stem: Str, ending: Str) -> Text {
  var kept = Text(stem)
  while size_on_disk("{kept}{ending}") > max_name_bytes {
    _ = kept.pop() else panic("an ending is short")
  }

  "{kept}{ending}"
}

// A byte that isn't UTF-8 takes more room in text than on the disk.
fn size_on_disk(name: Str) -> Size { system.raw_name_bytes(name).size }
