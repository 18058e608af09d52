// The sample files, for other tests to use.
import ./grammar { Grammar }
import ./grammar_file

pub const system_files = embed "../systems/"

pub fn system(name: Str) -> Grammar {
  (_, contents) = system_files.first_where(file => file.0 == "{name}.txt") else panic("no sample")
  grammar_file.parse(name, contents.utf8_lossy())
}
