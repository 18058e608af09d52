// The sample files, for other tests to use.
import ./grammar { Grammar }
import ./grammar_file

pub const system_files = embed "../systems/"
pub const text_files = embed "../texts/"

pub fn system_text(name: Str) -> Text {
  (_, contents) = system_files.first_where(file => file.0 == "{name}.txt") else panic("no sample")
  contents.utf8_lossy()
}

pub fn system(name: Str) -> Grammar { grammar_file.parse(name, system_text(name)) }
