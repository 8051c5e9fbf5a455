# Notes

## Open questions
None.

## Rules that must always hold
1. I never get more sources than I have independent channels. A copied, flat or summed channel adds none.
2. Sources always come strongest first, and each one's largest weight is positive.
3. A source is called reliable only if it recurs in the required number of restarts, and isn't one of two or more that are noise-like.
4. If I keep every source, reliable or not, I get the retained data back, within tolerance. Leaving a source out takes that source out of every channel, and nothing else.
5. Bad input is refused with a reason. It never comes back as NaN or infinity.
6. A fit gives the same signals and cleaned samples, to the last digit, however I split a recording into blocks, whatever is in a channel that it doesn't list, and whether or not it was saved and read back.
7. What's learned is exactly what I'd get, from the same seed, by cutting out the skipped stretches and the listed glitches myself. So what's in a skipped stretch never changes it. Glitches are only looked for if I set a limit.
8. Rounding alone never makes a glitch.
9. Saved bytes that are cut short, have anything added or have any one byte changed are refused. Reading never crashes, whatever the bytes.
10. Two tones that start together, two motors that knock, and hum with a harmonic are recovered from any seed, and no blend of them is called reliable. That's within the limits that README.md gives under "What can still come back as a reliable blend".

## Other rules

### Counting the sources
- Channels that never vary, or that have one sample, give no sources and no failure.
- A deviation of at most 16 steps of the last digit of a channel's peak is rounding, whatever `noise_floor` is. A channel's units can move that limit by a factor of 2, and otherwise don't affect whether it's independent.
- Channels are counted one at a time: next is the one that's least explained so far, or the earliest of several. So near `noise_floor`, reordering the channels can change the count.
- `max_sources` may keep the wrong ones among components that are over 1e150 times weaker than the strongest. `discarded` still says what was lost.

### Restarts and ratings
- `restarts` has no upper limit, so a huge one runs out of memory or time.
- The sources all come from one restart: the one whose outputs recur most often in all of them. That restart counts among a source's recurrences, if its output settled there and `min_correlation` isn't within rounding of 1.
- An output that's still turning by more than 0.01 radians a step when its restart ends hasn't settled, and matches nothing. That lowers the rating, and isn't a failure. For outputs that are turned by their timing, the last of those steps is the one that counts.
- Timing is judged once skipped stretches and glitches are cut out, and as if the recording wrapped around.
- `non_gaussianity()` is of the samples that were learned from. Being lopsided and resting at the mean each count a third as much as being flat or peaked.
- The cutoff for being noise-like goes by the number of sources that are returned, after `max_sources`. Every noise-like source counts against another, whether or not it recurs.

### Order and sign
- A source's strength is the greatest length of weights, among all the sources, that's within a millionth of its own.
- The order and signs follow from the weights that were found. If a recording is too short or noisy to fix those to a millionth, the seed can decide between two that are almost tied.

### Skipping and glitches
- An empty stretch may be anywhere from the first sample to just after the last, and is refused beyond those. Of several bad stretches, the reason names the first. One that's both backward and outside is called backward.
- In each round that looks for glitches, a channel is flat, and has none, if the samples that are left vary only by rounding, which goes by their own peak. Every other channel is judged, even one that adds no source because it's a copy. The rounds have no upper limit, and each reads all the moments that are left.
- The variance that finds glitches divides by the number of samples, and away from the limit of rounding, a channel's units don't matter. Rounding may decide a sample that's within a billionth of the glitch limit.
- Glitches are listed by their place in the whole recording. At a skipped moment or a glitch, the signals are what the fit gives.
- If nothing is left to learn from, the refusal is `all_glitches` if any were found, and otherwise `all_skipped`.
- A skipped sample or a glitch that's too far from the learned ones is only refused after learning, so that refusal has used the random numbers.

### Rebuilding
- The tolerance is 1e-12 of a channel's peak, as a root mean square over the samples that were learned from. A peak under 2e-308 counts as that. For new samples and a source for each channel, it's 1e-12 of the learned peak, times the largest signal if that's over 1.

### Fits
- To judge whether a moment is `too_far`, each signal's size is multiplied by its source's largest weight if that's over 1. The moment is refused, and named, if those add up to over 1e307 (`max_load`), or if a component that `max_sources` dropped would overflow, at about 1e308 times its learned size.
- A fit reads the channels that were counted as independent, however few sources it keeps, and lists them in order. One that it doesn't read may hold any sample within ±1e300.
- A channel that varied only by rounding keeps its weights, which are as small as that rounding. So a fit rebuilds it as its mean plus those times the signals. One that never varied is rebuilt as exactly its mean.
- A saved fit of 16 channels is under 9,000 bytes with the default options. Bad bytes are `wrong_size`, `damaged`, or `not_a_fit` if they're intact and hold something else.
- A saved fit's checksum is against accidents. Bytes that were forged with a right one are read if they have a fit's shape and its numbers are in range, and their count of independent channels, order, signs and ratings are taken on trust.
