# Notes

## Open questions
- **Where does a trill end?** The spec gives only a minimum gap, but a gap alone would count a long trill once per gap. So there's a second setting, `trill_gap_ms`, and a call lasts until the band has had no rise for that long. An unbroken chorus in the band is then one call too. Should a very long call be reported again?
- **What do the recorders write?** The spec doesn't say. The detector takes one channel of 16-bit samples, and the rescan reads 16-bit PCM WAV files.

## Rules that must always hold
1. Onsets come in order, and none is at a sample that I haven't delivered yet.
2. Two onsets are never closer than my minimum gap.
3. The threshold never leaves my floor and ceiling.
4. A block of any length is handled without allocating or freeing memory, and without a crash or a hang.
5. A rapid trill is one call, and a call that stands clear of the wind and of other calls is reported.
6. A gusty afternoon doesn't flood my card.
7. The same samples and settings give the same onsets, however they're cut into blocks, live or from a file.
