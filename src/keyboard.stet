// Lets the view tell Alt-Esc from Esc. A terminal sends it as two Escs, and extra/term_ui would
// read those as two keys, the first of which closes what's being typed.
import screen_io { ScreenIo }

const alt_escape: Str = "\x1b[27;3u"

// Wraps the terminal, and passes Alt-Esc on as a sequence that means nothing else.
pub data JoinEscapes {}

pub JoinEscapes is ScreenIo {
  forward size, palette, is_full_screen, hold, release, draw, write, wait_for_resize, suspend

  fn read(self, max_bytes: Size) -> ScreenIo.read {
    input = ScreenIo.read(max_bytes)
    if input is :bytes(typed) { :bytes(join_escapes(typed)) } else { input }
  }
}

// Two Escs and a letter could also be Esc and then Alt with that letter, so the letter keeps its
// Esc.
fn join_escapes(typed: [u8]) -> List<u8> {
  var joined = List<u8>()
  for at, byte in typed {
    match typed[at..] {
      ['\x1b', '\x1b'] => return concat([joined, alt_escape])
      // This is already read as Alt with a key such as an arrow.
      ['\x1b', '\x1b', '[' | 'O', _, ..] => joined.push(byte)
      ['\x1b', '\x1b', ..] => joined.extend(alt_escape)
      else => joined.push(byte)
    }
  }

  joined
}
