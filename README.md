# unmix
unmix is a Stet package that separates mixed signals. Suppose that several sensors each hear a different blend of a motor, a pump and electrical hum. From the recording alone, unmix recovers those sources, says which of them are reliable, and rebuilds each sensor's channel without the ones that you don't want.

It uses FastICA and a check of the signals' timing. It runs from several random starts, called restarts, and trusts a source that keeps coming back.

## Separating and cleaning a recording
Add the package with `stet add PATH_TO_THIS_FOLDER local/unmix`. This program makes up a recording, separates it, and takes the hum out.

```stet
import random
import local/unmix

fn main() {
  // Two sensors each hear a blend of a motor and some hum.
  motor = List.filled_by(2000, at => F64(at % 37) / 18.0 - 1.0)
  hum = List.filled_by(2000, at => (0.31 * F64(at)).sin())
  channels = [
    List.filled_by(2000, at => 3.0 * motor[at] + 0.5 * hum[at]),
    List.filled_by(2000, at => -2.0 * motor[at] + 0.8 * hum[at]),
  ]

  var rng = random.new(1)
  separation = unmix.separate(channels, edit rng)
  for index, source in separation.sources {
    weights = source.weights.map(weight => weight.to_fixed(2)).join(", ")
    Console.print("source {index}: weights {weights}, reliable: {source.is_reliable}")
  }

  // The strongest source comes first, so the hum is source 1.
  if separation.sources[1].is_reliable {
    cleaned = separation.without([1])
    Console.print("sample 5 was {channels[0][5].to_fixed(1)}, and is {cleaned[0][5].to_fixed(1)}")
    Console.print("the motor alone gives {(3.0 * motor[5]).to_fixed(1)}")
  }
}
```
```text
source 0: weights 1.78, -1.19, reliable: true
source 1: weights 0.35, 0.57, reliable: true
sample 5 was -1.7, and is -2.2
the motor alone gives -2.2
```

Give `separate` a list of samples for each sensor. The same channels and seed always give the same answer. Each source has a `signal`, and `weights` that say how much of it is in each channel. Look at those to choose what to leave out, and check `is_reliable` first. `stet run demo/main.stet` runs a longer example, which picks out the hum by its pitch.

The rules for ordering, rating, rebuilding and saving sources are proved. **That the sources are your real machines is only tested,** so read the warnings below. [What's proved](#whats-proved) has the details.

## Getting good results
- The sources have to reach all sensors at once, with no echoes, and there can't be more sources than sensors. Keep the samples in their order, since timing helps to tell machines apart.
- Slow drift can cost you a machine, so remove it first.
- Hum that reaches each sensor at its own phase comes back as two sources. Both may be unreliable, and you have to leave out both.
- Real sensors add noise, which fills any spare sources. If you know how many machines there are, set `max_sources`. It keeps what's loudest, though, so it can keep a sensor that's only noise, and lose a machine.
- No method of this kind can tell two bell-shaped noises apart. So if two or more sources are noise-like, none of those is reliable, though they're still returned and used in rebuilding. A lone one, such as a fan, can be reliable.
- A real source may be noise-like in a short recording, or at any length if it's shaped like a bell. Noise may be called reliable if it varies slowly, or has only a few samples for each channel.

### What can still come back as a reliable blend
Reliable means that the restarts agree, and they can agree on a blend. Nothing warns you of these:
- **Correlated machines** can blend. Those include pumps that start together, or that take turns and each run over a fifth of the time, and motors of one speed whose spells overlap.
- **Machines that start together, knock or surge** can blend if they don't differ in pitch or rhythm, as with two hisses that start together, or a hiss that knocks beside a fan.
- **Machines that start together** can also blend if they vibrate as square waves, or run only briefly or barely above the sensors' noise. Skip the quiet stretches to cure that.
- **Sources in step** can blend if they aren't two pure tones. Machines that repeat together within a few samples can also be taken for the tones that they're made of.
- **Hum and one harmonic** blend if the sensors are very noisy. Take hum H of 50 Hz and a harmonic T of 100, both of amplitude 1 and phase 0, at 500 samples a second. Sensors that hear H + 0.6 T and 0.4 H + T tell them apart with noise of deviation 0.05, and give reliable blends with 0.1.
- **Any machines in a short recording** can be correlated by chance.

### How long it takes
On four cores with the default options, learning from 16 channels of 100,000 samples takes about 1 second, 16 of a million about 10, and 64 of 100,000 about 30. Spare noisy sensors take several times as long, unless you set `max_sources`. A fit cleans any of those in under half a second. bench/main.stet measures this.

## Keeping a fit
A fit is what a separation learned about your sensors. You can save it, and use it to clean later recordings.

```stet
import io
import random
import local/unmix

// Two sensors hear a motor and some hum, from one time up to another.
fn record(start: Int, end: Int, hum_level: F64) -> List<List<F64>> {
  times = List.filled_by(end - start, at => start + at)
  [(3.0, 0.5), (-2.0, 0.8)].map(((of_motor, of_hum)) => {
    times.map(time => {
      of_motor * (F64(time % 37) / 18.0 - 1.0) + of_hum * hum_level * (0.31 * F64(time)).sin()
    })
  })
}

// Learn once, without the stretch where somebody knocked a sensor, and keep the fit.
fn learn() {
  var channels = record(0, 2000, hum_level: 1.0)
  channels[1][500] += 300.0

  var rng = random.new(1)
  fit = unmix.separate(channels, edit rng, unmix.Options { skipped: [(490, 510)] }).fit()
  for index, source in fit.sources {
    weights = source.weights.map(weight => weight.to_fixed(2)).join(", ")
    Console.print("source {index}: weights {weights}, reliable: {source.is_reliable}")
  }

  io.save("sensors.fit", fit.to_bytes())
}

// On another day the hum is louder than the motor, but it's still source 1.
fn clean() {
  fit = unmix.Fit.from_bytes(io.read("sensors.fit"))
  channels = record(2000, 3000, hum_level: 5.0)
  later = fit.apply(channels)
  Console.print("the hum's signal peaks at {(later.sources[1].signal.max() else 0.0).to_fixed(1)}")
  Console.print("not retained: {later.discarded.map(rest => rest.to_fixed(2)).join(", ")}")

  if fit.sources[1].is_reliable {
    cleaned = later.without([1])
    Console.print("sample 5 was {channels[0][5].to_fixed(1)}, and is {cleaned[0][5].to_fixed(1)}")
  }
}

fn main() {
  learn()
  clean()
}
```
```text
source 0: weights 1.79, -1.19, reliable: true
source 1: weights 0.35, 0.57, reliable: true
the hum's signal peaks at 7.1
not retained: 0.00, 0.00
sample 5 was -3.0, and is -1.8
```

- A fit only reads the channels in `channels_read()`. It may read the sum of two sensors in place of one of them, so look at that list before you stop logging a channel.
- A fault in a listed channel reaches the signals, and can show up in other channels. So the channel whose `discarded` grows may be a good one.
- `discarded` grows when the sensors hear something new, but only if there are more channels than sources. Otherwise a change shows only in the signals.
- With a spare sensor that's almost free of noise, a fit can magnify a 1% drift hundreds of times, while `discarded` shows nothing. Setting `max_sources` cures that.

## Glitches
A few wild samples can spoil every source. Name the bad stretches with `skipped`, as above, or have them found with `unmix.Options { glitch_limit: 8.0 }`. A moment is then a glitch if any channel is more than 8 standard deviations from its mean. The moments that are left are judged again, until a round finds none. Stretches that you skip are taken out first, and aren't listed.

Nothing is learned from a skipped moment or a glitch, but the signals and rebuilt channels still cover it. Start with a limit of 8, and look at the moments in `glitches`.
- At a glitch, every channel's rebuilt sample may be wrong, and `discarded` won't show it. A glitch of 9.9e37 spoils the other channels by rounding alone.
- A machine that knocks or rarely runs may be taken for glitches, and then isn't learned. At a limit of 8, that can happen if it runs under 1/65 of the time. If glitches come in runs or at regular times, raise the limit, or skip the real ones by hand.
- A channel that dies away can have most of its moments listed as glitches. That can take a thousand rounds or more, each about 0.04 seconds for 16 channels of a million samples.
- With noisy sensors, stay at 5 or more. A lower limit cuts off the noise's tails, and at 3, pure noise can come back as reliable sources.
- A limit of 8 finds nothing in under 65 moments, and glitches of one size hide each other if they fill over 1/65 of a channel. So skip a long dropout by hand.

## Reference
Channels, samples and sources are counted from 0. `separate(channels, edit rng, options)` returns a `Separation`, or fails with an `InputError`. It refuses channels that are empty or differ in length, a sample that isn't a number within ±1e300, a stretch that's backward or outside the recording, and more `required_restarts` than `restarts`. It also fails if nothing is left to learn from, or if a skipped sample or a glitch is `too_far` from the learned ones, so that it could overflow.

| A `Separation` has | Which is |
|-|-|
| `sources` | One for each independent channel, up to `max_sources`, strongest first. |
| `without(indexes)` | The channels, rebuilt without those sources. A bad index fails with `NoSuchSource`. |
| `independent_channels` | How many channels aren't flat, copies or blends of the others. |
| `means`, `discarded` | Each channel's mean, and the root mean square of the part that wasn't retained, which is never rebuilt. Skipped samples and glitches count in neither. |
| `glitches` | The moments that were beyond `glitch_limit`. |
| `fit()` | What was learned, without any samples. |

| A `Source` has | Which is |
|-|-|
| `signal` | Its samples. Those that were learned from have mean 0 and variance 1. |
| `weights`, `strength()` | How much of it is in each channel, in that channel's units, and the length of that list as a vector. |
| `matches` | For each restart, its correlation with the closest output that settled. |
| `recurrences`, `stability()` | How many of the matches reach `min_correlation`, and the mean of them all. |
| `non_gaussianity()` | How many standard errors it is from bell-shaped noise. |
| `is_noise_like` | Whether that's at most 2 plus twice the square root of the number of sources. |
| `is_reliable` | Whether it recurs in `required_restarts`, and isn't one of several that are noise-like. |

| A `Fit` has | Which is |
|-|-|
| `sources`, `independent_channels`, `means` | The separation's. Each source is a `LearnedSource`, which has no signal. |
| `channels_read()` | The channels that its signals are made from, one for each independent channel. |
| `apply(channels)` | A `Separation` of one or more new moments from the same sensors. It looks for no glitches. It refuses bad channels, the wrong number of them, and samples that are `too_far`. |
| `to_bytes()`, `Fit.from_bytes(saved)` | Bytes to store, which don't grow with the recording, and the fit again. Bad bytes fail with a `ReadError`. |

Pass options as in `unmix.Options { restarts: 20 }`. Their types hold their ranges, so check a number from outside first, as with `unmix.Positive.of(n)` or `unmix.GlitchLimit.of(x)`.

| Option | Default | What it sets |
|-|-|-|
| `restarts` | 10 | How many random starts are run. |
| `required_restarts` | 4/5 of them, and at least 2 | How many have to find a reliable source. So by default, one restart makes nothing reliable. |
| `min_correlation` | 0.95 | How close a match counts as finding it, from 0.71 to under 1. |
| `max_sources` | No limit | How many of the strongest principal components are retained. It compares the channels in their own units. |
| `noise_floor` | 1e-6 | The fraction of a channel's deviation that must be unexplained for it to be independent, from 1e-9 to under 1. |
| `max_iterations` | 200 | The most iterations in a restart. Its first escape from blends gets as many again, and so does its second, up to 15. |
| `skipped` | None | Stretches not to learn from, each as its first sample and the one after its last. They may overlap, be empty and come in any order. |
| `glitch_limit` | None | How many deviations a sample may be from its mean. It's finite, and 3 or more. |

NOTES.md has the finer rules.

## What's proved
These rules are proved for calls that succeed, unless they name a refusal. They take the arithmetic of a length, a correlation, a score and a tie-break on trust, and no proof says that a signal or its weights are right.
- **Count.** There are `independent_channels` sources, or `max_sources` if that's fewer, and never more than there are channels.
- **Order.** The strongest source comes first, and a strength is the length of the weights or at most a millionth more. Of equally strong sources, the first has the larger sum of `weights[i] / (i + π)`.
- **Sign.** A source's largest weight isn't negative. Of weights within a millionth of the largest, the first counts.
- **Rating.** When the restarts are compared, each gives a source one match, with the closest of its outputs that settled. `recurrences`, `is_noise_like` and `is_reliable` follow the table above exactly. So of two noise-like sources, neither is ever reliable.
- **Cleaning.** Each sample from `without` is the channel's mean, plus weight times signal for each source that you didn't name. The order and repeats of the indexes don't matter.
- **Skipping and glitches.** From the same seed, skipping stretches gives exactly the fit and the `discarded` that cutting them out does, and a glitch limit gives what skipping the listed moments does. The list is in order, has no repeats or skipped moments, and is empty with no limit. The search always ends.
- **Fits.** A fit holds its separation's means, weights and ratings unchanged. It gives a moment the same signals and cleaned samples, to the last bit, however you split a recording into blocks. A channel that it doesn't list never changes its signals.
- **Saving.** A saved fit reads back exactly. Its bytes are refused if they're cut short, have anything added at the end, or have any one byte changed. Reading never panics or loops forever.
- **Refusals.** Bad channels, stretches and indexes, too few restarts and a recording with nothing left to learn from are refused. The only other refusal of samples is `too_far`, which `separate` never gives unless it leaves a moment out.

`separate` and `apply` check on every call that their answers are finite and of the right lengths, and would panic otherwise. The proofs of order, sign and cleaning rely on that. No input is known to cause a panic, but that isn't proved.

## What's only tested
- **Real machines are recovered,** with their weights, and in the same order and signs from every seed tried. The tests have machines that run 5% to 95% of the time, motors that run 10% to 90%, and machines that start together, knock, surge, run in step or take turns. At a few sizes of knock, a motor is noise-like, and then neither it nor a fan beside it is reliable.
- **Noise is told from machines.** Of 400 outputs of white noise, at most 4 are reliable, and `non_gaussianity()` has the scale that's given above.
- **Keeping every source gives your data back,** apart from `discarded`, to within 1e-12 of each channel's peak. Leaving one out removes it and nothing else.
- **The right channels and components are kept.** Flat, copied and summed channels add no source, and `max_sources` keeps the strongest components.
- **The sources are uncorrelated,** close strengths do tie, and each largest weight is above zero, with its signal turned to match.
- **The restarts are fair.** They start differently, and the tests check which outputs settle and which restart supplies the sources.
- **The right glitches are found.** They agree with an exact model, and rounding alone makes none.
- **A fit works on new samples.** It finds the signals that made them, and gives its own recording exactly the same answers again. It lists one channel for each independent one, and a change in any other shows only in that channel's `discarded`. Fits that earlier versions saved still read.
- **Odd input gets a finite answer or the right refusal.** That covers samples of any size, forged bytes, and which samples are `too_far`.
