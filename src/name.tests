import ./image { Image, harbor }

test "a name that could leave the folder is refused" {
  name = each("", "/etc/x", "../x", "a/../../x", "./x", "a//b", "a/", `..\x`, "C:/x", "c:x", "a\0b")
  expect Image { ..harbor, name }.files([400]) fails :bad_name
}

test "a drive needn't be a letter" {
  expect Image { ..harbor, name: each("9:30", "_:x", "é:x") }.files([400]) fails :bad_name
}

test "no name starts with a drive" (drive: Char, rest: Text) {
  expect Image { ..harbor, name: "{drive}:{rest}" }.files([400]) fails :bad_name
}

const name_pieces: List<Text> = ["a", "é", "/", ".", "..", ":", `\`, "\0", " ", "*"]

// Returns a word for each thing that a name mustn't have, and that this one does.
fn faults_in(name: Str) -> List<Text> {
  parts = name.split('/').list()
  checks: List<(Text, Bool)> = [
    ("drive", name.char_list().get(1) == ':'),
    ("backslash", name.contains(`\`)),
    ("NUL", name.contains("\0")),
    ("empty", parts.has("")),
    (`"."`, parts.has(".")),
    (`".."`, parts.has("..")),
  ]

  checks.filter(check => check.1).map(check => check.0)
}

test "a name is refused only for a fault, and the message names each one that it has" (
  pieces: List<u8>,
) {
  name = pieces.map(piece => name_pieces[piece % name_pieces.size]).join("")
  faults = faults_in(name)
  _ = Image { ..harbor, name }.files([400]) catch problem {
    expect faults.size > 0 and faults.all(fault => problem.text().contains(fault))
    return
  }

  expect faults.is_empty()
}
