// How the names that people type are compared.
import unicode

// Two names have the same key if they differ only in case, or in what a screen doesn't show: which
// spaces are around their words, and the invisible characters that come along with pasted text.
pub fn key(name: Str) -> Text {
  visible = unicode.split_where(name, unicode.is_default_ignorable).join("")
  unicode.name_key(unicode.words(visible).join(" "))
}

pub fn is_same(first: Str, second: Str) -> Bool { key(first) == key(second) }
