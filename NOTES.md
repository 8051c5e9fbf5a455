# Notes

## Open questions
None.

## Rules that must always hold
1. I never get more sources than I have independent channels. A copied, flat or summed channel adds none.
2. Sources always come strongest first, and each one's largest weight is positive.
3. A source is called reliable only if it recurs in the required number of restarts.
4. If two or more sources are noise-like, none of those is called reliable.
5. If I keep every source, reliable or not, I get the retained data back, within tolerance.
6. Leaving a source out takes that source out of every channel, and nothing else.
7. Bad input is refused with a reason. It never comes back as NaN or infinity.
8. A fit gives the same signals and cleaned samples, to the last digit, however I split a recording into blocks, and whether or not it was saved and read back.
9. What's in a skipped stretch never changes what's learned. That's exactly what I'd get, from the same seed, by cutting those samples out.
10. Saved bytes that are cut short, have anything added or have any one byte changed are refused. Reading never crashes, whatever the bytes.
11. With a glitch limit, what's learned is exactly what I'd get, from the same seed, by skipping the listed moments myself.
12. With no glitch limit, none is looked for or listed, so that option changes no answer and costs no time.
13. Rounding alone never makes a glitch.
14. A channel that a fit doesn't list never changes its signals, to the last digit.
15. Two tones that start together, two motors that knock, and hum with a harmonic are recovered from any seed, and no blend of them is called reliable.

## Other rules
- The user's random numbers are a seeded generator, a `random.Rng`.
- The cutoff for being noise-like goes by the number of sources that are returned, after `max_sources`. Every noise-like source counts against another, whether or not it recurs.
- Being noise-like affects only `is_reliable`. Such a source keeps its matches and recurrences, and takes its usual part in the order and in rebuilding.
- The sources all come from one restart: the one whose outputs recur most often in all of them. That restart counts among a source's recurrences, if its output settled there and `min_correlation` isn't within rounding of 1.
- An output that's still turning by more than 0.01 radians a step when its restart ends hasn't settled, and matches nothing. That lowers the rating, and isn't a failure. For outputs that are turned by their timing, the last of those steps is the one that counts.
- The order of the samples can change what's learned. Their timing is judged once skipped stretches and glitches are cut out, as rules 9 and 11 need, and as if the recording wrapped around.
- Weights within a millionth of the largest tie with it, and the first of them is the positive one.
- A source's strength is the greatest length of weights, among all the sources, that's within a millionth of its own. Of sources that are equally strong, the first is the one with the larger sum of `weights[i] / (i + π)`.
- The order and signs follow from the weights that were found. If a recording is too short or noisy to fix those to a millionth, the seed can decide between two that are almost tied.
- Channels that never vary, or that have one sample, give no sources and no failure.
- Variation within 16 steps of the last digit of a channel's peak is rounding, whatever `noise_floor` is. A channel's units can move that limit by a factor of 2, and otherwise don't affect whether it's independent.
- Channels are counted one at a time: next is the one that's least explained so far, or the earliest of several. So near `noise_floor`, reordering the channels can change the count.
- `max_sources` may keep the wrong ones among components that are over 1e150 times weaker than the strongest. `discarded` still says what was lost.
- `restarts` has no upper limit, so a huge one runs out of memory or time.
- A channel keeps its mean whichever sources are left out. Naming a source twice leaves it out once.
- An empty stretch may be anywhere from the first sample to just after the last, and is refused beyond those. Of several bad stretches, the reason names the first. One that's both backward and outside is called backward.
- Skipped stretches are taken out before glitches are looked for, as rule 9 needs. So a skipped moment counts in no mean or deviation, and is never listed as a glitch.
- In each round that looks for glitches, a channel is flat if the samples that are left vary only by rounding, which goes by their own peak. Every other channel is judged, even one that adds no source because it's a copy.
- The rounds that look for glitches have no upper limit, and each reads all the moments that are left.
- A skipped sample or a glitch that's too far from the learned ones is only refused after learning, so that refusal has used the random numbers.
- A fit reads the channels that were counted as independent. One that it doesn't read may hold any sample within ±1e300.
- A channel that varied only by rounding keeps its weights, which are as small as that rounding. So a fit rebuilds it as its mean plus those times the signals. One that never varied is rebuilt as exactly its mean.
- A saved fit's checksum is against accidents. Bytes that were forged with a right one are read if they have a fit's shape and its numbers are in range, and their count of independent channels, order, signs and ratings are taken on trust.
