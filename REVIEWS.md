# Reviews

## 2027-01-09, of commit 752d202
I called the package from a separate program that had added it with `stet add`. The seed is 1 and the options are the defaults unless a case says otherwise.

### Bug: hum and one harmonic can come back as two reliable blends
**Input.** Two sensors, sampled 500 times a second, hear 50 Hz hum and a 100 Hz tone. For t from 0 to 7,999, H = sin(2π · 50 t / 500) and T = sin(2π · 100 t / 500). The channels are H + 0.6 T and 0.4 H + T.

**The right answer** is T with weights (0.424, 0.707), and then H with (0.707, 0.283). README.md says that of sources that run in step, "two tones are told apart", and that "a pure tone at 1/2, 3/2, 2 or 3 times the hum's frequency" is recovered. At the least, a blend shouldn't be called reliable.

**What it did.** It gave weights (0.8, 0.7) and (-0.2, 0.3). Each signal is an even blend, which correlates 0.707 with H and with T. Both are reliable, recur 10 times of 10 and aren't noise-like, so nothing warns the caller. `without([1])` should leave 0.6 T in channel 0, but leaves 0.8 H + 0.8 T. The blends' `non_gaussianity()` is 17.8, where a pure tone's is about 42.

It's the same with seeds 2 and 3, with 100,000 samples, and with sensor noise of deviation 0.01 or 0.05. It depends on the tone's phase, so I tried 120 evenly spaced ones, with 4,000 samples each:

| Samples a second | Hum and tone, in Hz | Phases that fail, of 120 | One of them, in radians |
|-|-|-|-|
| 400 | 50 and 150 | 60 | 0 |
| 250 | 50 and 100 | 46 | 0 |
| 500 | 50 and 150 | 24 | 0 |
| 500 | 50 and 100 | 14 | 0 |
| 600 | 60 and 120 | 14 | 0 |
| 1,000 | 50 and 100 | 8 | 2 |

It also happens at 1/2 and 3/2 times the hum, as with 25 or 75 Hz at 250 samples a second and phase 0. I only saw it where the pattern repeats exactly, within 20 samples, as it does in made-up data or where sampling is locked to the mains. No phase failed with hum at 50.02 Hz, or at 2,000 samples a second.

### For the owner to decide
README.md or NOTES.md allows each of these, but each could hurt a user. "The workshop" is the three machines and three sensors of tests/workshop.tests, for 8,000 samples.

1. **Machines that start and stop together come back as reliable blends.** Take sin(0.83 t) and sin(0.47 t), both silent for the first 4,000 of 8,000 samples, and mix them as above. Both sources are even blends, and reliable. So they are if both run for the same 10% to 60% of every 1,000 samples. Skipping the silence cures it. README.md warns of sources that "run in step", but a reader with a quiet lead-in is unlikely to see that this means them.
2. **With more sensors than sources, a glitch can be copied into a good channel.** Give the workshop a fourth sensor, 0.5 S - 0.7 R + 0.2 P, add 300 to sample 500 of channel 0, and use a limit of 8. `without([])` gives 241.3 for that sample of channel 1, which was -0.29, while `discarded` is under 1e-15. The same glitch in channel 1 vanishes instead.
3. **A huge glitch spoils the other channels at that moment.** Set sample 500 of the workshop's channel 1 to 9.9e37, which many instruments write for an overload. With a limit of 8, `without([])` gives -4.7e21 and 1.9e22 there for channels 0 and 2, which were -0.84 and 0.29.
4. **A dead sensor can turn most of a recording into glitches.** Beside 15 tones of a million samples, add a channel of 0.999^t, as a high-pass filter makes of a constant. A limit of 8 lists 744,761 moments, and the call takes 51 s, against 36 s with no limit. And a channel of 0.3 that's 0.1 + 0.2 at every 100th sample adds no source, but has those moments listed.
5. **Noise can be called reliable.** In ten recordings of four channels and 8,000 samples, where each sample is 0.99 times the last plus white noise, 33 of 40 outputs were reliable. With a glitch limit of 3, so were all four outputs of 100,000 samples of white noise, though none was at 3.5, 4 or 5.
6. **A long dropout hides itself.** Add 300 to samples 500 to 629 of the workshop's channel 1. A limit of 8 lists nothing, and all three sources are reliable, though one is the dropout and one correlates only 0.71 with any machine.

### What else I tried, and found no fault in
- 4,000 small recordings with glitch limits, skips, `max_sources`, ties, flat and summed channels, large offsets and units from 5e-324 to 1e290. The glitches agreed with a model in exact fractions. The saved bytes and rebuilt channels were those from skipping by hand, the fit gave the same again, and rebuilding was within its tolerance.
- 60 recordings through the code from before the glitch limit (bb75016). The answers and saved bytes were the same, and its fits still read.
- 3,000 forged fits with right checksums. Each was refused or gave finite answers.
- 3,000 mixtures of 2 to 4 machines of 16 shapes, and 200 of 6 to 12. In 15 of them, a reliable source correlated under 0.9 with every machine, and each of those had two machines that were correlated, in their samples or in their loudness as in item 1.
- `max_iterations` from 1 to a billion, 1,000 restarts, and up to 64 channels of noise with few samples.
