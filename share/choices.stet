// The industries or products in the book, as the forms and the filters both offer them.
import unicode

// `key` is the same for all the spellings that count as one (src/spelling.stet).
pub data Spelling { key: Text, text: Text }

// Returns the first spelling of each, in alphabetical order.
pub fn distinct(spellings: [Spelling]) -> List<Spelling> {
  var firsts = Map<Text, Text>()
  for one in spellings { _ = firsts.get_or_insert(one.key, unicode.trim(one.text)) }
  firsts.map((key, text) => Spelling { key, text }).sorted_by(it => it.key[..])
}
