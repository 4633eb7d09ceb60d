// Shared by the tests of several modules.
import ./characters { Character, Reader }
import ./house_table { HouseTable }

pub fn characters_of(text: Str) -> List<Character> {
  var reader = Reader()
  reader.read(text)
}

pub const sample_table: [u8] = embed "../tables/nepali.txt"

pub fn sample_house() -> HouseTable {
  house_table.parse(sample_table.utf8() else panic("the sample table is UTF-8"))
}
