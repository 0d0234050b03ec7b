// Checks that an image's name stays inside the caller's folder.

// The caller writes to this path, perhaps on Windows, and a browser resolves it as a URL.
pub fn stays_in_folder(name: Str) -> Bool {
  claim result == is_inside_folder(name)

  has_drive = name.bytes.decode_char(0) is some((_, size)) and name.get(size) == ':'
  not has_drive
    and not name.has('\\')
    and not name.bytes.has(0)
    and name.split('/').all(part => part != "" and part != "." and part != "..")
}

// Whether a path leads down from a folder at every step, with no drive or backslash. To Windows,
// any one character before a colon is a drive.
pub spec fn is_inside_folder(path: [u8]) -> Bool {
  not (path.first() is some(lead) and path.get(utf8_width(lead)) == ':')
    and not path.has('\\')
    and not path.has(0)
    and every part in path.parts('/') { part.size > 0 and part != "." and part != ".." }
}
