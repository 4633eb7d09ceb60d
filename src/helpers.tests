// Shared by the tests of several modules.
import ./characters { Character, Reader }

pub fn characters_of(text: Str) -> List<Character> {
  var reader = Reader()
  reader.read(text)
}
