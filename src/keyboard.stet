// Reads the terminal's bytes as keys. What each key does is in view.stet.
//
// **Esc does what P does,** however soon the next key follows. But Esc's byte also begins longer
// sequences, so there are three ways for term_ui to lose it. Each numbered part of this file stops
// just one of them, so all three are needed. main.tests tries them together.
import screen_io { ScreenIo }
import extra/term_ui as ui
import extra/tui { Event, Key }

// 1. Esc and a quick key would be read as Alt with that key. With `uses_alt` off they're two keys,
// except in the two cases below.
pub const options = ui.Options { uses_mouse: false, uses_alt: false }

// 2. Esc, a capital P and a digit would still be read as a terminal's reply, which swallows the
// keys that follow. The game asks for no reply, and P and p do the same, so this changes each P
// before term_ui sees it.
pub data LowercaseP {}

pub LowercaseP is ScreenIo {
  forward size, palette, is_full_screen, hold, release, draw, write, wait_for_resize, suspend

  fn read(self, max_bytes: Size) -> ScreenIo.read {
    input = ScreenIo.read(max_bytes)
    if input is :bytes(typed) { :bytes(typed.replace("P", "p")) } else { input }
  }
}

// Returns the key that the game should act on, if there is one.
pub fn key_of(event: Event) -> Key? {
  match event {
    :key(key, :plain) => key
    // 3. Esc and O could have begun an arrow, so they still come as Alt-O. O itself does nothing.
    :key(:char('O'), :alt) => Key.escape
    else => none
  }
}
