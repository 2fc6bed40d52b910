// The saved lines that couldn't be read, which are kept until the clerk discards them.
import storage
import ./desk
import ./line { Lines }

// Before a slot saves over a text that it can't read, it copies that to a key that begins like
// this. Each different text gets its own.
const copies = "{desk.storage_key}.unread"

pub var texts = List<Text>()

live other_tabs = storage.watch(desk.storage_key, on.outside_change: look_again())

// This tab's own save may be the first to come across such a text.
task follow_saves {
  restart on desk.lines, desk.is_unreadable

  look_again()
}

fn look_again() {
  @texts = Set.of(keys().filter_map(key => Storage.get(:local, key))).keys()
}

fn keys() -> List<Text> {
  Storage.keys(:local)
    .filter(key => key.starts_with(copies) or (key == desk.storage_key and desk.is_unreadable))
}

pub fn discard(text: Str) {
  shown = Lines { by_id: desk.lines }
  for key in keys() {
    if Storage.get(:local, key) != text { continue }
    _ = Storage.set(:local, key, none)

    // The lines on the screen may not have been saved, if there was no room for the copy.
    if key == desk.storage_key { desk.save_all(shown) }
  }

  look_again()
}
