// What a part is called. A singer has to be able to read the name and type it, and it's stored in
// the practice file, so its spelling is set here and doesn't depend on how messages show a path.
import system

// A part is named after its file, without the folder or the extension.
pub fn from_path(path: Str) -> Text {
  (before, after) = path.cut_last('/')
  file = after else before
  stem = file.cut_last('.').0
  name = escaped(if stem.is_empty() { file } else { stem })

  // This brace has always been escaped, and only when there's no folder before it.
  if after is none and name.strip_prefix(`{"`) is some(rest) { `\x7b"` + rest } else { name }
}

// A character that can't be printed becomes an escape for each of its bytes, such as \x09. One that
// stands for a byte that isn't UTF-8 has braces, as in \x{e4}.
fn escaped(name: Str) -> Text {
  var output = ""
  for char in name.chars {
    if not char.is_unsafe_to_print() {
      output.push_char(char)
      continue
    }

    text = "{char}"
    in_file_name = system.raw_name_bytes(text)
    is_utf8 = in_file_name == text.bytes
    for byte in in_file_name {
      output.add(if is_utf8 { "\\x{byte.hex(2)}" } else { "\\x\{{byte.hex(2)}}" })
    }
  }

  output
}
