# Notes

## Open questions
- **How many clipped pixels make an exposure clipped?** The spec doesn't say. If one were enough, a single stuck pixel would void a whole session, so the limit is more than 1 in 1,000 of a channel's pixels.
- **Is an exposure clipped for all channels, or for each?** For each. Green usually clips first, and red's and blue's limits can only be seen in longer exposures. Mismatched lighting is the lamp's fault, so it takes a pair out of all four.
- **How few valid exposures are too few?** Fewer than 5 in the noise fit of any one channel.
- **What makes one gain mode better?** More dynamic range in its worst channel, at the same ISO.

## Rules that must always hold
1. The fast sums and clipped pixel counts are exactly those that the plain version gives.
2. A clipped exposure never enters a fit.
3. A pair with mismatched lighting never enters a fit.
4. One color's pixels never count toward another color's figures.
5. A mode with too few valid exposures is never recommended.
6. Fixed pixel variation is never counted as random noise.
7. My frames are never changed or overwritten.
