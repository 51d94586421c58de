// The office's text as the browser has it, whether or not it can be read.
pub const office_key = "office"

// At its next save, the slot puts text that it couldn't read aside under this key. Further texts
// get ".2", ".3" and so on after it.
const aside_key = "{office_key}.unread"

pub fn in_slot() -> Text? { text_at(office_key) }

// As text, ".10" sorts before ".9", so the highest number is looked for among the longest keys.
pub fn latest_aside() -> Text? { text_at(try aside_keys().max_by(key => (key.size, key[..]))) }

// Returns false if the browser refuses.
pub fn erase_everywhere(text: Str) -> Bool {
  for key in all_keys() {
    if text_at(key) == text and not erase(key) { return false }
  }

  true
}

// Runs `save`, and erases any text that it puts aside which wasn't stored just before.
pub fn without_reviving(save: fn()) {
  before = all_keys().map(key => text_at(key))
  save()
  for key in aside_keys() {
    if not before.has(text_at(key)) { _ = erase(key) }
  }
}

fn aside_keys() -> List<Text> {
  Storage.keys(:unsent).filter(key => key.starts_with(aside_key))
}

fn all_keys() -> List<Text> { [office_key] + aside_keys() }

fn text_at(key: Str) -> Text? { Storage.get(:unsent, key) }

fn erase(key: Str) -> Bool { Storage.set(:unsent, key, none) }
