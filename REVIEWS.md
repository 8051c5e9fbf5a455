# Reviews

## 2027-01-09, of commit 752d202
I called the package from a separate program that had added it with `stet add`. The seed is 1 and the options are the defaults unless a case says otherwise.

### Bug: hum and one harmonic can come back as two reliable blends
**Input.** Two sensors, sampled 500 times a second, hear 50 Hz hum and a 100 Hz tone. For t from 0 to 7,999, H = sin(2π · 50 t / 500) and T = sin(2π · 100 t / 500). The channels are H + 0.6 T and 0.4 H + T.

**The right answer** is T with weights (0.424, 0.707), and then H with (0.707, 0.283). README.md says that of sources that run in step, "two tones are told apart", and that "a pure tone at 1/2, 3/2, 2 or 3 times the hum's frequency" is recovered. At the least, a blend shouldn't be called reliable.

**What it did.** It gave weights (0.8, 0.7) and (-0.2, 0.3). Each signal is an even blend, which correlates 0.707 with H and with T. Both are reliable, recur 10 times of 10 and aren't noise-like, so nothing warns the caller. `without([1])` should leave 0.6 T in channel 0, but leaves 0.8 H + 0.8 T. The blends' `non_gaussianity()` is 17.8, where a pure tone's is about 42.

It's the same with seeds 2 and 3, with 100,000 samples, and with sensor noise of deviation 0.01 or 0.05. It depends on the tone's phase, so I tried 120 evenly spaced ones, with 4,000 samples each:

| Samples a second | Hum and tone, in Hz | Phases that fail, of 120 | One of them, in radians |
|-|-|-|-|
| 400 | 50 and 150 | 60 | 0 |
| 250 | 50 and 100 | 46 | 0 |
| 500 | 50 and 150 | 24 | 0 |
| 500 | 50 and 100 | 14 | 0 |
| 600 | 60 and 120 | 14 | 0 |
| 1,000 | 50 and 100 | 8 | 2 |

It also happens at 1/2 and 3/2 times the hum, as with 25 or 75 Hz at 250 samples a second and phase 0. I only saw it where the pattern repeats exactly, within 20 samples, as it does in made-up data or where sampling is locked to the mains. No phase failed with hum at 50.02 Hz, or at 2,000 samples a second.

### For the owner to decide
README.md or NOTES.md allows each of these, but each could hurt a user. "The workshop" is the three machines and three sensors of tests/workshop.tests, for 8,000 samples.

1. **Machines that start and stop together come back as reliable blends.** Take sin(0.83 t) and sin(0.47 t), both silent for the first 4,000 of 8,000 samples, and mix them as above. Both sources are even blends, and reliable. So they are if both run for the same 10% to 60% of every 1,000 samples. Skipping the silence cures it. README.md warns of sources that "run in step", but a reader with a quiet lead-in is unlikely to see that this means them.
2. **With more sensors than sources, a glitch can be copied into a good channel.** Give the workshop a fourth sensor, 0.5 S - 0.7 R + 0.2 P, add 300 to sample 500 of channel 0, and use a limit of 8. `without([])` gives 241.3 for that sample of channel 1, which was -0.29, while `discarded` is under 1e-15. The same glitch in channel 1 vanishes instead.
3. **A huge glitch spoils the other channels at that moment.** Set sample 500 of the workshop's channel 1 to 9.9e37, which many instruments write for an overload. With a limit of 8, `without([])` gives -4.7e21 and 1.9e22 there for channels 0 and 2, which were -0.84 and 0.29.
4. **A dead sensor can turn most of a recording into glitches.** Beside 15 tones of a million samples, add a channel of 0.999^t, as a high-pass filter makes of a constant. A limit of 8 lists 744,761 moments, and the call takes 51 s, against 36 s with no limit. And a channel of 0.3 that's 0.1 + 0.2 at every 100th sample adds no source, but has those moments listed.
5. **Noise can be called reliable.** In ten recordings of four channels and 8,000 samples, where each sample is 0.99 times the last plus white noise, 33 of 40 outputs were reliable. With a glitch limit of 3, so were all four outputs of 100,000 samples of white noise, though none was at 3.5, 4 or 5.
6. **A long dropout hides itself.** Add 300 to samples 500 to 629 of the workshop's channel 1. A limit of 8 lists nothing, and all three sources are reliable, though one is the dropout and one correlates only 0.71 with any machine.

### What else I tried, and found no fault in
- 4,000 small recordings with glitch limits, skips, `max_sources`, ties, flat and summed channels, large offsets and units from 5e-324 to 1e290. The glitches agreed with a model in exact fractions. The saved bytes and rebuilt channels were those from skipping by hand, the fit gave the same again, and rebuilding was within its tolerance.
- 60 recordings through the code from before the glitch limit (bb75016). The answers and saved bytes were the same, and its fits still read.
- 3,000 forged fits with right checksums. Each was refused or gave finite answers.
- 3,000 mixtures of 2 to 4 machines of 16 shapes, and 200 of 6 to 12. In 15 of them, a reliable source correlated under 0.9 with every machine, and each of those had two machines that were correlated, in their samples or in their loudness as in item 1.
- `max_iterations` from 1 to a billion, 1,000 restarts, and up to 64 channels of noise with few samples.

## 2027-01-09, of commit b73ddd4
I looked where the review above didn't, again from a separate program. The code is the same, so that review's bug is still open. The seed is 1 and the options are the defaults unless a case says otherwise.

### Bug 1: a motor that knocks or surges can come back in reliable blends
Unlike the blends above, these are of machines that are independent.

**Input.** For t from 0 to 7,999, the motor M is sin(0.83 t), plus 13 when t mod 1,000 is 500. The fan F is the first 8,000 results of `normal()` from `random.new(2)`. The channels are M + 0.6 F and 0.4 M + F.

**The right answer** is F with weights of about (0.60, 1.01), and then M with (0.82, 0.33). SPEC.md says that independent signals are recovered, and README.md that a lone fan "is fixed by the others". None of README.md's exceptions applies: M and F correlate -0.02, their squares -0.006, and M alone scores 45.6, so it's far from noise-like. At the least, a blend shouldn't be called reliable.

**What it did.** It gave weights (0.994, 0.943) and (-0.171, 0.470). Each signal is an even blend, which correlates about 0.7 with M and with F. Both are reliable, recur 10 times of 10 and aren't noise-like, so nothing warns the caller. They score 25.9 and 30.9. `without([1])` should leave 0.6 F in channel 0, but leaves about 0.8 M + 0.7 F.

It's the same with seeds 1 to 20, with 20 different fans, with 100,000 samples (but not a million), with sensor noise of deviation 0.01 or 0.05, and with 100 restarts that have to match at 0.999. These two, mixed in the same way, also give two reliable blends from all 20 seeds:
- **A surge.** M is sin(0.83 t), times 4.8 while t mod 1,000 is under 20, beside the same fan. A glitch limit of 8 cures the cases with knocks, but finds nothing here and doesn't help.
- **Two motors and no noise.** One is sin(0.83 t), plus 13 when t mod 997 is 498. The other is sin(0.47 t), plus 13 when t mod 1,009 is 504. They never knock together.

It takes a certain size of knock, and the rarer the knocks, the wider that range. I tried sizes from 0 to 40 in steps of 0.25, beside the fan, with each knock in the middle of its period:

| One knock in | Sizes that fail, in 8,000 samples | In 100,000 |
|-|-|-|
| 100 | 4.5 | 4.5 |
| 500 | 8.25 to 9.5 | 9 to 9.25 |
| 1,000 | 11.25 to 13.5 | 12.75 to 13.25 |
| 4,000 | 23.5 to 27.25 | 22 to 27.25 |

### Bug 2: a fit can depend on a summed channel, though NOTES.md says that it doesn't
**Input.** Take the two channels of `record(0, 2000, hum_level: 1.0)` in README.md's example, add their sum as channel 2, and keep the fit. Apply it to the same samples, but with channel 2 all zeros, as if it were no longer logged.

**The right answer** is the same signals as before, and a `discarded` of (0, 0, 1.094). NOTES.md says that "a copied or summed channel has no effect on them", and that "if it stops following the others, the difference is all in its own `discarded`".

**What it did.** `discarded` is (0, 1.094, 0), which blames a good sensor. The hum's signal correlates -0.195 with what it was, and `without([1])` gives -1.91 for sample 5 of channel 0, in place of -2.17. A good sensor got the blame for 278 of 1,000 random pairs of sensors and their sum. Each of the three channels is a blend of the other two, so it may be the promise that's wrong. But a caller also has no list of the channels that a fit reads.

### For the owner to decide
README.md or NOTES.md allows each of these, but each could hurt a user. "The workshop" is as above.

1. **With a spare sensor, a fit can magnify a small drift hundreds of times.** Give the workshop a fourth sensor, 0.5 S - 0.7 R + 0.2 P, and round all samples to 5 decimal places, as a text file might. The rounding comes back as a fourth source, and all four are reliable. Apply that fit to the next 8,000 samples, rounded too, with the fourth sensor 1% louder. `without([0])` is then off by 5.98 in channel 0 (root mean square), whose whole deviation is 0.81, while `discarded` is under 1e-14. The error is 0.007 without the drift, and 0.006 with the drift and `max_sources: 3`. README.md only recommends that option for speed and to drop noise.
2. **With one bad sensor, the right `max_sources` can lose a machine.** Give the workshop a fourth channel of nothing but white noise, of deviation 0.5. With `max_sources: 3`, as README.md advises, one source is that noise and two are blends that correlate 0.91 with a machine, and all three are reliable. Only `discarded` shows it. With no `max_sources`, all three machines are recovered.
3. **Spare noisy sensors take far longer than README.md's times.** With the workshop's machines heard by 16 sensors, each with noise of deviation 0.05, 100,000 samples take 6.8 s and a million take 72 s. The benchmark's 16 machines take 0.7 s and 8.9 s. With `max_sources: 3`, the million take 0.7 s.

### What else I tried
- 8,000 pairs of machines that switch among 3 to 5 levels. No reliable source correlated under 0.9 with every machine.
- 32,000 mixtures of 2 or 3 machines from 18 families, such as beats, harmonics, ringing, bursts of noise and coarse steps. In 32 of them a reliable source did, and each of those had a vibration with rare knocks or surges, as in bug 1.
- 2,000 mixtures of 2 to 6 flat, sparse or heavy-tailed sources, with units from 1e-6 to 1e6 and offsets up to 1e8. Separating the output of `without([0])` always gave one source fewer. Three gave a reliable blend. In two of those the sources were correlated by chance, and in the other, two sources were silent but for 6 and 7 samples of 4,000. With another seed, and the recording repeated, reversed or with its channels reversed, the reliable sources had the same weights and places in all but six. Each of those had very sparse or heavy-tailed sources.
- 24 and 48 sources, which were all recovered, and up to 8,000 channels with fewer samples than channels, which gave nothing reliable. Those wide fits read back exactly.
- One core against four, a development build against an optimized one, and 16 calls at once. The answers and saved bytes were the same.
