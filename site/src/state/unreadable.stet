// The saved inspections that this browser has and the page can't read. Each is kept, exactly as it
// was stored, until it's discarded.
import page
import storage
import ../rules/reading

pub const slot_key = "inspection"

// Where a slot sets aside a text that it's about to save over. Later ones have a number after this.
const aside_key = "{slot_key}.unread"

data Stored { area: page.StorageArea, key: Text, text: Text }

// No two are the same.
pub var texts = List<Text>()

live other_tabs = storage.watch(slot_key, on.outside_change: gather())

task gather_at_start { gather() }

// Earlier versions of the page saved in `:local`. A slot's own key comes before those set aside.
fn find_all() -> List<Stored> {
  var found = List<Stored>()
  for area in [page.StorageArea.local, :unsent] {
    for key in Storage.keys(area)
        .filter(it => it == slot_key or it.starts_with(aside_key))
        .sorted_by(it => it.size) {
      text = Storage.get(area, key) else continue
      if key != slot_key or reading.from_storage(text) is none {
        found.push(Stored { area, key, text })
      }
    }
  }

  found
}

// Sets each text aside as soon as it's seen, since whatever damaged the slot may do so again. If
// there's no room, the text stays in the slot, which won't save over it.
pub fn gather() {
  found = find_all()
  var aside = found.filter(it => it.key != slot_key).map(it => it.text)
  for it in found {
    if aside.has(it.text) { continue }
    _ = Storage.set(:unsent, unused_key(), it.text)
    aside.push(it.text)
  }

  @texts = Set.of(aside).keys()
}

fn unused_key() -> Text {
  var key: Text = aside_key, number = 1
  while Storage.get(:unsent, key) is not none {
    number += 1
    key = "{aside_key}.{number}"
  }

  key
}

// It goes by the text, since another tab may have put something else under the same key.
pub fn discard(text: Str) {
  for it in find_all() {
    if it.text == text { _ = Storage.set(it.area, it.key, none) }
  }

  gather()
}
