// A simulated flash chip, whose power can be cut during a write.
import random
import ./journal { Flash }

pub type Chip {
  contents: List<u8> = [],
  // If there is one, the next write is cut short, and this seed decides what's left of it.
  next_cut: i128? = none,
}

pub fn Chip.new() -> Chip { Chip {} }

// With no seed, the next write succeeds.
pub fn Chip.cut_next_write(edit self, seed: i128?) { @next_cut = seed }

pub Chip is Flash {
  fn read(self) -> List<u8> { @contents }

  fn write(edit self, at: Size, contents: [u8]) -> Flash.write {
    @contents.truncate(at)
    if @next_cut.take() is some(seed) {
      @contents.append(torn(contents, seed))
      return :power_cut
    }

    @contents.extend(contents)
    :saved
  }
}

type Tear = whole | short | zeros | garbage

fn torn(contents: [u8], seed: i128) -> List<u8> {
  var rng = random.new(seed)
  kept = rng.between(0, contents.size)
  lost = contents.size - kept
  match rng.choice(Tear.all) else panic("there are tears to choose from") {
    :whole => copy contents
    :short => copy contents[..kept]
    :zeros => concat([contents[..kept], List.filled(lost, u8(0))])
    :garbage => concat([contents[..kept], rng.bytes(lost)])
  }
}
