// The search on Customers. A customer is found if each word that's typed has a place in their own
// columns or in their contact, and `Searchable.place_of` says when it has.
import text_search
import extra/data_table { Query }
import ../../src/book { Entry }
import ../../src/records { Contact }

// All that's searched of one customer. The last two are empty if the searcher may not see them.
pub data Searchable { own: Text, contact: Text = "", phone_digits: Text = "" }

// A word has no spaces, so it can't match across two parts of a text.
pub fn Searchable.new(entry: Entry, contact: Contact?) -> Searchable {
  profile = entry.profile
  own: Text = "{profile.name} {profile.industry} {profile.product} {entry.manager}"
  person = contact else return Searchable { own }

  // Folding turns digits such as ３ into 3.
  phone_digits = digits_of(text_search.fold(person.phone))
  Searchable {
    own,
    contact: "{person.name} {person.email} {person.phone} {phone_digits}",
    phone_digits,
  }
}

// A word of the search, in each spelling that's looked for. `as_phone` has its digits, if it could
// be part of a phone number.
pub type Word { typed: Text, as_number: Text, as_phone: Text? }

fn Word.new(typed: Str) -> Word {
  digits = digits_of(typed)
  Word {
    typed,
    as_number: as_plain_number(typed),
    as_phone: if is_punctuated(typed) and not digits.is_empty() { digits } else { none },
  }
}

pub fn words(query: Query) -> List<Word> { query.search_words().map(typed => Word(typed)) }

pub fn punctuated_words(query: Query) -> List<Word> {
  words(query).filter(word => is_punctuated(word.typed))
}

type Place = own | contact

// Returns the first of these places that has the word, or none if the customer isn't found by it.
fn Searchable.place_of(self, word: Word) -> Place? {
  if @phone_has(word) or text_search.contains(@contact, word.typed) { return :contact }
  if text_search.contains(@own, word.typed) { return :own }
  if word.as_number == word.typed { return none }
  if text_search.contains(@own, word.as_number) { return :own }
  if text_search.contains(@contact, word.as_number) { :contact } else { none }
}

fn Searchable.phone_has(self, word: Word) -> Bool {
  word.as_phone is some(digits) and @phone_digits.contains(digits)
}

// Whether to show the contact's name under a customer whom this search has found.
pub fn Searchable.is_found_by_contact(self, search: [Word]) -> Bool {
  search.any(word => @place_of(word) == :contact)
}

// The table does the looking, since it would sort a large book again at each key if it were given
// only the rows that are found. It looks in this text for each word as typed and as a number, and
// can't be taught a third spelling. So the `punctuated` words are settled here: the text is empty
// if one has no place, and ends with those that are in the phone number.
pub fn Searchable.text_for_table(self, punctuated: [Word]) -> Text {
  if punctuated.any(word => @place_of(word) is none) { return "" }
  in_phone = punctuated.filter(word => @phone_has(word)).map(word => word.typed)
  "{@own} {@contact} {in_phone.join(" ")}"
}

// ## Numbers

const phone_characters = ascii_set("0123456789+-./()")

// Whether the word has some of a phone number's marks, and otherwise only digits.
fn is_punctuated(word: Str) -> Bool {
  word.bytes.all(byte => phone_characters.has(byte)) and digits_of(word) != word
}

fn digits_of(text: Str) -> Text {
  var digits = ""
  for byte in text.bytes {
    if byte.is_digit() { digits.push(byte) }
  }

  digits
}

// Drops thousands separators and makes a decimal comma a point, as the table does.
fn as_plain_number(word: Str) -> Text {
  for separator in [",", "."] {
    groups = word.split_text(separator).list()
    if groups.size > 1 and groups[0] != "0" and groups[1..].all(starts_with_three_digits) {
      return groups.join("").replace(",", ".")
    }
  }

  word.replace(",", ".")
}

fn starts_with_three_digits(text: Str) -> Bool { digits_of(text.first_bytes(3)).size == 3 }
