// The choices that a number stands for. Stet's own generator isn't used, since every telling would
// change if a later version of it did.

pub type Dice { state: u32 }

pub fn Dice.new(seed: u32) -> Dice { Dice { state: scramble(seed) } }

// This is the last step of MurmurHash3.
fn scramble(word: u32) -> u32 {
  once = (word ^ (word >> 16)) *% 0x85eb_ca6b
  twice = (once ^ (once >> 13)) *% 0xc2b2_ae35
  twice ^ (twice >> 16)
}

pub fn Dice.below(edit self, limit: Int) -> Int {
  require limit > 0

  @state = @state +% 0x9e37_79b9
  Int(scramble(@state)) % limit
}

pub fn Dice.pick<T: Copy>(edit self, choices: [T]) -> T { choices[@below(choices.size)] }

pub fn Dice.shuffled<T>(edit self, take items: List<T>) -> List<T> {
  for i in reverse 1..items.size { items.swap(i, @below(i + 1)) }
  items
}
