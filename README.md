# unmix
A Stet package that recovers independent signals from several mixtures of them, by FastICA and a check of their timing. If some sensors each hear a different blend of a motor, a pump and electrical hum, it gives you those three, says how much of each is in each sensor, and rebuilds the channels without the ones that you don't want. It runs from several random starts, and rates each source by how often it recurs and how unlike noise it is. You can learn your sensors once, from the good stretches of a recording, and keep that to clean any other. Name the bad stretches yourself, or have it find the glitches.

Add it to your program with `stet add PATH_TO_THIS_FOLDER local/unmix`.

```stet
import io
import random
import local/unmix

// Two sensors hear a motor and some hum, from one time up to another.
fn record(start: Int, end: Int, hum_level: F64) -> List<List<F64>> {
  times = List.filled_by(end - start, at => start + at)
  [(3.0, 0.5), (-2.0, 0.8)].map(((of_motor, of_hum)) => {
    times.map(time => {
      of_motor * (F64(time % 37) / 18.0 - 1.0) + of_hum * hum_level * (0.31 * F64(time)).sin()
    })
  })
}

// Learn once, without the stretch where somebody knocked a sensor, and keep the fit.
fn learn() {
  var channels = record(0, 2000, hum_level: 1.0)
  channels[1][500] += 300.0

  var rng = random.new(1)
  fit = unmix.separate(channels, edit rng, unmix.Options { skipped: [(490, 510)] }).fit()
  for index, source in fit.sources {
    weights = source.weights.map(weight => weight.to_fixed(2)).join(", ")
    Console.print("source {index}: weights {weights}, reliable: {source.is_reliable}")
  }

  io.save("sensors.fit", fit.to_bytes())
}

// On another day the hum is louder than the motor, but it's still source 1.
fn clean() {
  fit = unmix.Fit.from_bytes(io.read("sensors.fit"))
  channels = record(2000, 3000, hum_level: 5.0)
  later = fit.apply(channels)
  Console.print("the hum's signal peaks at {(later.sources[1].signal.max() else 0.0).to_fixed(1)}")
  Console.print("not retained: {later.discarded.map(rest => rest.to_fixed(2)).join(", ")}")

  if fit.sources[1].is_reliable {
    cleaned = later.without([1])
    Console.print("sample 5 was {channels[0][5].to_fixed(1)}, and is {cleaned[0][5].to_fixed(1)}")
  }
}

fn main() {
  learn()
  clean()
}
```
```text
source 0: weights 1.79, -1.19, reliable: true
source 1: weights 0.35, 0.57, reliable: true
the hum's signal peaks at 7.1
not retained: 0.00, 0.00
sample 5 was -3.0, and is -1.8
```

To clean only the recording that you separated, call `without` on what `separate` returns. demo/main.stet is a longer example that draws its signals. Build it with `stet build demo/main.stet -o tmp/demo`, and run `tmp/demo`.

## What you get
`separate(channels, edit rng, options)` takes a list of samples for each sensor. The same channels and seed give the same answer. It fails with an `InputError` if there are no samples, the channels differ in length, a sample isn't a number within ±1e300, or `required_restarts` is set higher than `restarts`. It also fails if a skipped stretch ends before it starts or reaches outside the recording, if every moment is skipped or is a glitch, or if a skipped sample or a glitch is too far (see below).

| A `Separation` has | Which is |
|-|-|
| `sources` | One for each independent channel, up to `max_sources`, strongest first. |
| `without(indexes)` | The channels, rebuilt without those sources. `without([])` is the retained data. It fails with `NoSuchSource` for a bad index. |
| `independent_channels` | How many channels aren't flat, copies or blends of the others. |
| `means`, `discarded` | For each channel, its mean, and the root mean square of the part that wasn't retained. That part is missing from every rebuilt channel. Skipped samples and glitches count in neither. |
| `glitches` | The moments that were beyond `glitch_limit`, by their place in your recording, counted from 0, in order and once each. With no limit, it's empty. |
| `fit()` | What was learned, without any samples. |

| A `Source` has | Which is |
|-|-|
| `signal` | Its samples, for the whole recording. Those that were learned from have mean 0 and variance 1. |
| `weights` | How much of it is in each channel, in that channel's units. The largest is positive. |
| `strength()` | The length of the weights. Lengths within a millionth tie, and give the greater one. |
| `matches` | For each restart, its correlation with the closest output that settled. |
| `recurrences`, `stability()` | How many of the matches reach `min_correlation`, and the mean of them all. |
| `is_noise_like` | Whether its `non_gaussianity()` is at or under the cutoff, which is 2 plus twice the square root of the number of sources. |
| `is_reliable` | Whether the recurrences reach `required_restarts`, and either it isn't noise-like or it's the only source that is. |
| `non_gaussianity()` | How many standard errors the samples that were learned from are from bell-shaped noise, by being flat or peaked and, at a third of the weight each, by being lopsided or resting at its mean. |

Pass options as in `unmix.Options { restarts: 20, max_sources: 3 }`. Their types hold their ranges, so check a number from outside first, as with `unmix.Positive.of(n)`.

| Option | Default | What it sets |
|-|-|-|
| `restarts` | 10 | How many random starts are run. |
| `required_restarts` | 4/5 of them, and at least 2 | How many have to find a reliable source. So by default, one restart makes nothing reliable. |
| `min_correlation` | 0.95 | How close a match counts as finding it, from 0.71 to under 1. |
| `max_sources` | No limit | How many of the strongest principal components are retained. It compares the channels in their own units. |
| `noise_floor` | 1e-6 | The fraction of a channel's standard deviation that the channels already counted must leave unexplained, for it to be independent. It's from 1e-9 to under 1. |
| `max_iterations` | 200 | The most iterations in a restart, and again for each of its two ways to escape from blends of sources. |
| `skipped` | None | Stretches to keep out of the learning, each as its first sample and the one after its last, counted from 0. They may overlap, be empty and come in any order. All that's learned is as if you had cut them out, and within them, the signals are what the fit gives. |
| `glitch_limit` | None | How many standard deviations a sample may be from its channel's mean. It's a finite number, 3 or more, which `unmix.GlitchLimit.of(x)` checks. |

## Finding glitches
With `unmix.Options { glitch_limit: 8.0 }`, a moment is a glitch if its sample in any channel is more than 8 standard deviations from that channel's mean. The variance divides by the number of samples. A huge glitch can hide a smaller one, so the moments that are left are judged again, by their own means and deviations, until a round finds none. In each round, a channel is flat and has no glitches if the samples that are left vary only by rounding: their deviation is at most 16 steps of the last digit of their peak. That's the limit that keeps a channel from giving a source. Away from it, a channel's units don't matter. Rounding may decide a sample that's within a billionth of the glitch limit.

Glitches are treated as if you had skipped them: they aren't learned from, and the signals and rebuilt channels still cover them. If that leaves nothing to learn from, `separate` fails with `all_glitches`. The stretches that you skip yourself are taken out first, so they aren't judged, don't count toward a mean or a deviation, and aren't listed.

**Choosing a limit.** Start with 8, and look at the moments in `glitches`. The limit should be well above the peaks of your real signals, and below the glitches.
- **A machine that knocks, or runs only rarely, may be taken for glitches,** and then it isn't learned. At a limit of 8, that can happen to a loud on/off machine that runs less than 1/65 of the time. If the glitches come in runs or at regular times, raise the limit, or use none and skip the real ones by hand.
- A steady tone peaks at 1.4 deviations. Bell-shaped noise passes 3 once in 370 samples of each channel, 5 once in 1.7 million, and 6 once in 500 million.
- With noisy sensors, stay at 5 or more. A lower limit cuts the tails off the noise, which is then no longer bell-shaped. At a limit of 3, 100,000 samples of pure noise can come back as reliable sources.
- Among n moments, no sample can be more than √(n − 1) deviations out, so a limit of 8 finds nothing in under 65 moments. Likewise, glitches of one size hide each other if they fill more than 1/65 of a channel. Skip a long dropout by hand.

## Using and keeping a fit
| A `Fit` has | Which is |
|-|-|
| `independent_channels`, `means` | The separation's. |
| `sources` | A `LearnedSource` for each of the separation's, in order. It has all that a `Source` has but the signal. |
| `channels_read()` | The channels that its signals are made from, counted from 0, in order and once each. There's one for each independent channel, however few sources are kept. |
| `apply(channels)` | A `Separation` of new samples from the same sensors, from one moment up. Its signals, `without` and `discarded` are for those samples, and the rest is as it was learned, except that it looks for no glitches and lists none. It fails with an `InputError` for bad channels as `separate` does, for the wrong number of them, and for a sample that's too far. |
| `to_bytes()` | Bytes to store. Their size doesn't grow with the recording, and is under 9,000 for 16 channels with the default options. |
| `Fit.from_bytes(saved)` | The fit again. It fails with a `ReadError`, which is `wrong_size`, `damaged`, or `not_a_fit` if intact bytes hold something else. |

- **The tolerance.** Given the recording that it came from, a fit gives that separation's signals and rebuilt channels exactly. The tolerance is 0.
- **Too far.** Take the size of each signal at one moment, multiply it by its source's largest weight if that's over 1, and add them up. If that's over 1e307 (`max_load`), the samples are refused with `too_far`, which names the moment. So are they if a component that `max_sources` dropped would overflow, at about 1e308 times its learned size.
- **Which channels matter.** A channel that isn't in `channels_read()` has no effect on any signal. If it alone changes, only its own `discarded` does. The samples can't show which of two sensors and their sum is the sum, so a fit may read the sum and leave out a sensor. Look at the list before you stop logging a channel.
- **A faulty sensor.** A fault in a listed channel reaches the signals, and can show up in other channels, both in what's rebuilt and in what's discarded. So the channel whose `discarded` grows may be a good one.
- **Noticing a change.** `discarded` grows when the sensors hear something that the learned sources can't make. That takes more channels than sources. With a source for each channel, everything is retained, and a change shows only in the signals.

## Getting good results
- The sources have to reach all sensors at the same time, with no echoes, and there can't be more of them than sensors.
- Real sensors add noise of their own, so every channel is independent, and the spare sources hold noise. If you know how many sources there are, set `max_sources`, which is also much faster.
- No method of this kind can tell two bell-shaped sources apart, though every restart sees the same samples, so a chance pattern in them can recur. So if two or more sources are noise-like, none of those is reliable. A lone one, such as the rush of a fan beside two machines, is fixed by the others, and can be. Noise-like sources are still returned, ordered and used in rebuilding.
- In a short recording, a real source may be noise-like, since its score grows with the square root of its length. One whose shape matches a bell's in all three of the score's ways is noise-like at any length.
- The score takes the samples to be independent, so noise that varies slowly may not be noise-like, and may be called reliable. So may noise with only a few samples for each channel.
- Keep the samples in their order. By its values alone, a blend can look more like a machine than the machines do, if they start together, knock, surge or run in step. So each restart ends by checking whether its outputs follow one another in time, which tells such machines apart if they differ in pitch or rhythm.

**What can still come back as a reliable blend.** Reliable means that the restarts agree, and they can agree on a blend. Nothing warns you of these:
- **Machines that are correlated,** since the sources never are. Those include on/off pumps that start together, or that take turns and each run over a fifth of the time, and motors of one speed whose spells overlap.
- **Machines that start together, knock or surge, and don't differ in pitch or rhythm,** such as two hisses that start together, or a hiss that knocks beside a fan.
- **Some other machines that start together:** those that vibrate as square waves, and those that run only briefly, or barely above the sensors' noise. Skip the quiet stretches to cure that.
- **Sources in step that aren't two tones.** Hum and one harmonic are told apart, unless the sensors are very noisy. With more tones, or with other shapes, there may be blends. Machines that repeat together within a few samples can also be taken for the tones that they're made of.
- **Any machines in a short recording,** where they can be correlated by chance.

The restarts share the cores. On four cores with the default options, learning from 16 channels of 100,000 samples takes about 1 second, 16 of a million about 10, and 64 of 100,000 about 30. On one core, a fit cleans those in about 0.03, 0.4 and 0.4 seconds. bench/main.stet measures that. A glitch limit adds about 0.04 seconds a round for 16 channels of a million. There are usually a few rounds, but a sound that dies away into perfect silence can take a thousand or more.

## What's proved
The proofs are about how sources are counted, ordered, rated, rebuilt and saved. Three things are only tested, for all of the rules below:
- **That the sources are your real machines.** No proof says that a signal or its weights are right, even if it's rated reliable.
- **That you get an answer.** The rules are about calls that succeed, unless they name a refusal. No proof says which samples are refused as `too_far`, or that a call doesn't panic, except for `Fit.from_bytes`.
- **The arithmetic that the rules refer to:** a length, a correlation, the score and the sum that breaks ties.

The rules are:
- **Count.** There are exactly `independent_channels` sources, or `max_sources` if that's fewer, and never more than there are channels. Counting the independent channels is only tested.
- **Order.** No source has a greater `strength()` than the one before it. Of equally strong ones, the first has the larger sum of `weights[i] / (i + π)`. A strength is at most a millionth above the length of the weights, and never below it. That close lengths do tie is only tested.
- **Sign.** A source's largest weight is zero or more. Of weights within a millionth of the largest, it's the first that counts. That it's above zero, and that the signal is turned over with the weights, is only tested.
- **Noise.** A source is noise-like exactly when its `non_gaussianity()` is at or under the cutoff. That this score tells noise from machines is only tested.
- **Rating.** A source is reliable exactly when the required number of its matches reach `min_correlation`, and either it isn't noise-like or it's the only source that is. So of two noise-like sources, neither is ever reliable.
- **Matches.** A source has a match for each restart. When the restarts are compared, each gives its own match, from 0 to 1, with the closest of its outputs that settled. That the restarts begin differently, which outputs have settled and which restart supplies the sources are only tested.
- **Cleaning.** `without` returns as many channels and samples as went in. Each sample is the channel's mean, plus weight times signal for each source that you didn't name. So nothing of a named source is used, and the order and repeats of the indexes don't matter. That keeping every source gives your data back is only tested.
- **Skipping.** From the same seed, skipping stretches gives exactly the fit and the `discarded` that cutting them out does. So what's in those stretches never changes what's learned. That holds with or without a glitch limit.
- **Glitches.** From the same seed, a glitch limit gives exactly the fit and the `discarded` that you get with no limit by skipping the listed moments too. The list is in order, has no repeats, and holds only moments of your recording that you didn't skip. It's empty with no limit, and from `apply`. The search always ends. That it finds every glitch, and nothing else, is only tested.
- **Fits.** A fit has its separation's count, means, weights, strengths, matches, scores and ratings, in the same order, and `apply` passes them on unchanged.
- **Blocks.** A fit gives a moment the same signals and cleaned samples, to the last bit, however you split the recording into blocks.
- **Channels read.** A fit's list is in order, has no repeats, and holds only its own channels. Whatever is in a channel that isn't listed, `apply` gives the same signals, to the last bit. That there's one for each independent channel, and that an unlisted one changes only its own `discarded`, is only tested.
- **Saving.** A saved fit reads back exactly. Its bytes are refused if they're cut short, have anything added at the end, or have any one byte changed. Reading never panics or loops forever, whatever the bytes. That a fit saved by an earlier version still reads is only tested.
- **Refusals.** `separate`, `apply` and `without` refuse bad channels, bad stretches, too few restarts and bad indexes, as described above. If glitches take all the moments that you didn't skip, `separate` fails with `all_glitches`. The only other refusal is `too_far`, which `separate` never gives unless it skips a sample or finds a glitch. Which reason you get for bad input is only tested.

## What's checked on every call
`separate` and `apply` panic before they would return a NaN or an infinity, or signals and weights of the wrong length. No input is known to cause that. The proofs of order, sign and rebuilding rely on these checks. A fit's shape is checked whenever one is made, and bytes that fail that check are refused. Other indexes and lengths are checked where they aren't proved.

## What's only tested
- Keeping all sources rebuilds each channel, apart from what's reported as discarded, to within 1e-12 of its peak (as a root mean square over the samples that were learned from). A peak under 2e-308 counts as that, since smaller numbers have fewer digits. Leaving one out removes that source and nothing else.
- A fit gives its own recording the same signals and rebuilt channels again, for samples of any size. Given new samples that are made from its weights, it finds the signals that made them, and leaving one out removes that and nothing else. A flat channel has no effect, and is rebuilt as its mean.
- For new samples, `discarded` is what's missing from the rebuilt channels. With a source for each channel, that's within 1e-12 of the channel's learned peak, times the largest signal if that's over 1.
- New samples of any size, and fits with forged bytes, give finite answers or a refusal. A moment is too far whether it comes alone or with others. A byte that's inserted anywhere in a saved fit is noticed.
- The glitches agree with a model that works in exact whole numbers, in any units and with any offset, and change within a billionth of the limit. A channel that varies only by rounding has none, even if that's so only once a real glitch is out. With them, the signals and rebuilt channels are exactly those from skipping by hand.
- Known sources and their weights are recovered, in the same order and with the same signs from any seed tried, even when they're exactly as strong as each other. NOTES.md says when a seed can still matter.
- On/off machines are recovered whether they run 5% of the time or 95%, and so is a pure tone at 1/2, 3/2, 2 or 3 times the hum's frequency.
- Motors that vibrate as a sine, a square wave or a sawtooth are recovered and reliable, whether they run 10% of the time or 90%.
- Two or three tones that start together, or keep starting and stopping together, are recovered if they run a tenth of the time or more. So are a tone, a sawtooth and a pump that start together late, with noisy sensors.
- Motors that knock or surge are told from each other and from a fan. At a few sizes of knock the motor is itself noise-like, and then neither it nor the fan is reliable. No size that was tried gives a reliable blend.
- Hum and a harmonic are recovered at any phase, even if they repeat together within a few samples.
- Pumps or motors that take turns, and a hiss and its echo, are recovered, though they follow one another in time.
- Of 400 outputs of white noise, in 2, 4 or 8 channels of 2,000 samples, at most 4 are reliable. Where noisy sensors hear fewer machines, the machines are reliable and the spare sources are noise-like.
- `max_sources` keeps the strongest components, for channels whose units are up to 1e140 apart.
- Flat, copied and summed channels add no source, and the count agrees with an exact rank on small whole numbers. It changes at `noise_floor` and at the limit of rounding, and away from that limit it doesn't depend on a channel's units.
- The restarts have different starts, which favor no orientation. The matches, `stability()` and the choice of restart agree with a model that runs the restarts one at a time and correlates their samples.
- The sources are uncorrelated and the rebuilt channels are finite, for samples from the smallest F64 to 1e300.
- `non_gaussianity()` has the scale that's given above.
