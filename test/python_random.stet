// Draws just what Python's random.Random(seed) does, by the Mersenne Twister. Two of the terms were
// first drawn by that, and their totals and the waits in README.md are for those very terms.

const words = 624

pub type Rng { state: List<u32>, at: Size = 0 }

fn scramble(word: u32, factor: u32) -> u32 { (word ^ (word >> 30)) *% factor }

pub fn new(seed: u32) -> Rng {
  var state: List<u32> = [19650218]
  for at in 1..words { state.push(scramble(state[at - 1], 1812433253) +% u32(at)) }

  // The seed is stirred in by one pass, and spread by another.
  for step in 0..2 * words - 1 {
    at = 1 + step % (words - 1)
    state[at] = if step < words {
      (state[at] ^ scramble(state[at - 1], 1664525)) +% seed
    } else {
      (state[at] ^ scramble(state[at - 1], 1566083941)) -% u32(at)
    }

    if at == words - 1 { state[0] = state[at] }
  }

  state[0] = 0x8000_0000
  Rng { state }
}

fn Rng.next(edit self) -> u32 {
  joined = (@state[@at] & 0x8000_0000) | (@state[(@at + 1) % words] & 0x7fff_ffff)
  var word = @state[(@at + 397) % words] ^ (joined >> 1)
  if joined % 2 == 1 { word ^= 0x9908_b0df }
  @state[@at] = word
  @at = (@at + 1) % words

  word ^= word >> 11
  word ^= (word <<% 7) & 0x9d2c_5680
  word ^= (word <<% 15) & 0xefc6_0000
  word ^ (word >> 18)
}

fn Rng.below(edit self, limit: Int) -> Int {
  loop {
    drawn = Int(@next() >> u32(limit).leading_zeros())
    if drawn < limit { return drawn }
  }
}

pub fn Rng.randint(edit self, low: Int, high: Int) -> Int { low + @below(high - low + 1) }

pub fn Rng.choice(edit self, items: [Str]) -> Text { items[@below(items.size)] }

// Python draws from a list of more than 21 items in another way.
pub fn Rng.sample(edit self, items: [Str], count: Size) -> List<Text> {
  require items.size <= 21

  var pool = items.map(item => copy item)
  List.filled_by(count, _ => pool.swap_remove(@below(pool.size)))
}
