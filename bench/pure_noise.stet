// Checks that at most 4 of 400 outputs of pure noise are reliable. test/pure_noise.sh runs it.

import random
import unmix

fn main() -> u8 {
  for count in [2, 4, 8] {
    var rng = random.new(count), reliable = 0
    for _ in 0..400 / count {
      channels = List.filled_by(count, _ => List.filled_by(2000, _ => rng.normal()))
      reliable += unmix.separate(channels, edit rng).sources.count(source => source.is_reliable)
    }

    Console.print("with {count} channels, {reliable} of 400 outputs are reliable")
    if reliable > 4 { return 1 }
  }

  0
}
