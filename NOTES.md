# Notes

## Rules that must always hold
1. I never get more sources than I have independent channels. A copied, flat or summed channel adds none.
2. Sources always come strongest first, and each one's largest weight is positive.
3. A source is called reliable only if it recurs in the required number of restarts.
4. If I keep every source, I get the retained data back, within tolerance.
5. Leaving a source out takes that source out of every channel, and nothing else.
6. Bad input is refused with a reason. It never comes back as NaN or infinity.
