// Rule 13 of NOTES.md: a game never overwrites anything but its own book, as it last read or wrote
// it. `Ownership.judge` tells that book from any other file, and shelf.stet does the looking.
import sha256

// Stands for a file's contents, so that failed saves don't each keep a copy of the book.
pub type Fingerprint { size: Size, digest: [u8; 32] }

pub fn fingerprint(contents: [u8]) -> Fingerprint {
  Fingerprint { size: contents.size, digest: sha256.sha256(contents) }
}

// What was seen in the book's place.
pub type Sighting = missing | not_a_file | unread(size: Size) | contents(Fingerprint)

// A save may replace a file that's `vacant` or `own`.
pub type Verdict =
  | vacant  // missing or empty
  | own
  | foreign
  | undecided  // until the file is read

// What a game knows of its book.
pub type Ownership {
  // What it last read or wrote there. After a failed save, that may be any one of several.
  versions: List<Fingerprint> = [],

  // None after a failed save, since even a version that's there may not outlast a power cut.
  safely_saved: Fingerprint? = none,
}

pub fn Ownership.new() -> Ownership { Ownership {} }

pub fn Ownership.judge(self, seen: Sighting) -> Verdict {
  match seen {
    :missing | :unread(0) | :contents(Fingerprint { size: 0, .. }) => :vacant
    :contents(found) if @versions.has(found) => :own
    :unread(size) if @versions.any(version => version.size == size) => :undecided
    :contents(_) | :unread(_) | :not_a_file => :foreign
  }
}

pub fn Ownership.has_safely_saved(self, version: Fingerprint) -> Bool { @safely_saved == version }

// For a book that has just been opened or saved.
pub fn Ownership.note_saved(edit self, version: Fingerprint) {
  (@versions, @safely_saved) = ([version], version)
}

// A save can fail after it has replaced the file, so a version counts before it's written.
pub fn Ownership.note_writing(edit self, version: Fingerprint) { @versions.push_unique(version) }

pub fn Ownership.note_failure(edit self) { @safely_saved = none }

// If the file doesn't show which version a failed write left, any of them may yet turn up.
pub fn Ownership.note_what_was_left(edit self, seen: Sighting) {
  if seen is :contents(left) and @judge(seen) == :own { @versions = [left] }
}
