// The sample files, for other tests to use.
import ./grammar { Grammar }
import ./grammar_file

const system_files = embed "../systems/"
const text_files = embed "../texts/"

// A system or a text, by a name such as "latin.txt".
pub fn file(name: Str) -> Text {
  (_, contents) = system_files.first_where(each => each.0 == name)
    else text_files.first_where(each => each.0 == name)
    else panic("there's no such sample")

  contents.utf8_lossy()
}

pub fn system_text(name: Str) -> Text { file("{name}.txt") }

pub fn system(name: Str) -> Grammar { grammar_file.parse(name, system_text(name)) }
