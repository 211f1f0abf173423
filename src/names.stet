// Says when two names are the same. Finding a name and refusing a repeat both go by this.
import unicode

pub type NameKey = distinct Text

// Case, spaces at either end, the way that an accent was typed and zero-width spaces make no
// difference, and a no-break space is a space.
pub fn key_of(name: Str) -> NameKey {
  // A zero-width space has to go first, as it could hide an end or part a letter from its accent.
  NameKey(unicode.name_key(name.replace("\u{200b}", "").replace("\u{a0}", " ")))
}

expect key_of("\u{200b} Cafe\u{200b}\u{301}\u{a0}side") == key_of("caf\u{e9} side")
expect key_of("a\u{200b}b") != key_of("a b") and key_of("a\u{a0}b") != key_of("ab")
