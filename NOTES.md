# Notes

## Open questions
- **May a tone or a sudden stop bring the threshold down early?** It was proved that only a loud, sudden frame does that. A whistle that a stream starts in has no such frame, so that rule and rule 10 can't both hold. Rule 10 won, and the proof now names all three causes.
- **Should a warbling or a harsh sound get a tone's margin?** With a margin of 4 or 5, one that never pauses can still hide a call ten times as loud that takes 20 ms to fade in. It looks like wind, and letting such calls through let in a fifth more of the sharpest gusts in a wide band. So rule 6 won over rule 8.
- **Is a fast trill in a dying gust a wavering call?** If its pauses are too short to show that the wind has dropped, the next call may need as much as it did in the gust. README.md's limit for wavering calls now includes it.

## Rules that must always hold
Rules 5, 6, 8, 9 and 10 have the exceptions that README.md gives under Limits, and no others.

1. Onsets come in order, and none is at a sample that I haven't delivered yet.
2. Two onsets are never closer than my minimum gap.
3. The threshold never leaves my floor and ceiling.
4. A block of any length is handled without allocating or freeing memory, and without a crash or a hang.
5. A trill that keeps its loudness, or changes it gradually, is one call, and isn't counted again partway through, unless its echoes overlap or another call passes over it. A sudden call that stands clear of the wind and of other calls is reported.
6. A gusty afternoon doesn't flood my card, unless it rains or the gusts overload the recorder.
7. The same samples and settings give the same onsets, however they're cut into blocks, live or from a file.
8. A faint sound that goes on and on never hides a sudden call ten times as loud, unless an onset has just been reported. For a steady tone, that holds with any margin up to 5.
9. Onsets are more than a trill gap apart, whatever the sound, and one note in the band that doesn't overload the recorder is one onset even with both gaps at 0.
10. A call of up to 3 s doesn't hide the next one, once it's over and both gaps have passed, even if it began in a gust or before the stream did. A trill hides no more than a whistle of its length and loudness.
11. Every onset is in exactly one clip. Clips are never empty, never overlap, never exceed my longest clip, and lie within the audio that I've delivered and was told to keep.
12. The same samples and settings give the same clips, however they're cut into blocks, live or from a file.
13. Getting clips from a block never allocates or frees memory.
14. Each clip is given once, in order, and never changes. It comes no later than the block that takes the stream a lead-in, a trill gap and 100 ms past its end.
15. A shortest clip of 0 lengthens nothing and delays nothing.
16. A shortest clip changes no onset and no threshold, and every sample that's kept without it is still kept with it.

## Other rules
- A frame is the smallest power of two of samples that lasts 10 ms. An onset is put at the middle of the frame that reveals it, so onsets fall on multiples of 5 to 10 ms.
- A band's ends are rounded to bins that are 50 to 100 Hz apart. The two lowest bins are never used.
- Sample rates run from 1,000 to 1,000,000.
- The first frame and a half of a stream is taken for wind, so a call that's already sounding then isn't reported. Samples after the last whole frame aren't judged.
- A call that begins within the minimum gap or the trill gap of the last onset is dropped, and not reported late. Being dropped doesn't restart the gap.
- A call begins when the flux is over the threshold and the band is 5% louder than in the frame before, so the end of a note in the band isn't a call. While the threshold is at its ceiling, the flux alone decides.
- A call goes on while notes keep coming. A note's flux is over the threshold, or else over both half of the lowest threshold that the call has had and half of the wind's limit. A trill whose notes sink under that for longer than the trill gap can be counted again.
- While a call goes on, a frame that could begin one does so only if it's *far louder*: its level is over five times that of every frame in its backdrop. So a sudden note ten times as loud begins a call, and one under three times as loud doesn't.
- A frame's *backdrop* ends 22 ms before it, to the nearest hop, which leaves out a sudden note's own rise. From there it goes back at least a trill gap, and at most one and a half trill gaps plus five hops. A hop is half a frame.
- The note that begins a call begins no other while it's still rising, which is for as long as each frame is over twice as loud as the one 22 ms before it.
- A far louder note doesn't reset the call's lowest threshold, so a faint trill that goes on under it is seldom counted again.
- The wind's limit is 4 to 16 times the band's lowest level in the last 16 frames, and is higher in a narrower band. Any more of a level isn't taken for wind.
- The threshold meets a rising wind in about 0.1 s, and takes a second or more to come down, except in a hold. During a call it rises by at most 20 dB a second.
- A frame that could begin a call is *sudden* if its level is over three times the one 22 ms before it. It starts or renews a *hold*, for 5 s and a trill gap. In a hold, the threshold is at most the margin times the band's recent peak, which goes back between half a trill gap and a whole one, and a few hops more.
- A call whose start wasn't heard starts or renews a hold too, once it has been a tone for ten frames in a row, or has stopped at once and stayed quiet for eight. A tone's flux is under a quarter of its level. A stop is a fall of 5 to 20 times in 22 ms, which is more in a narrower band.
- That tone needs three quarters of the band's loudest level lately, and that stop three fifths. So a hum or a faint bird in the lulls of a gust starts no hold.
- During a tone, and for four frames after it, the threshold follows the band with a margin of at most 2.5.
- The sound that a stream starts in is a call as soon as it's a tone or stops at once, unless by then it has doubled or halved, a new sound has risen or 1,000 frames have passed. Its hold can go down to the floor. It isn't reported, and nor is the rest of its trill. If a stream starts between the notes of a trill, or in the last 20 ms of one, the next note is reported.
- A hold brings the threshold no lower than it was before the call, for as long as the flux shows that wind going on, within the wind's limit. Otherwise that limit sinks at the usual pace. The hold is over once the recent peak asks for under 1.75 times the limit, but lasts at least three frames.
- A held call has *just paused* while the recent peak is over the wind's limit and under the threshold. A note then takes its call up again, with the hold's limit as the call's lowest threshold. So a steady whistle and a trill that's no louder, and starts within half a trill gap of its end, are one call. Any other trill may get an onset of its own, at its start. If a gust hid the whistle, the trill may be reported late instead.
- A noise that swells on past its sudden rise is a gust, and ends the hold. It may reach about 1.7 times that rise in a band of 2 kHz, and less in a narrower one. A trill's later notes are measured by its greatest rise. A steady tone may swell to any level.
- In a hold, the steady frames of a far louder note don't raise the threshold while the call that it cut into goes on, so a cricket is seldom counted again after a whistle.
- A noise that starts all at once in the band, such as a knock or a sudden blast of wind, is reported as a call. So is a drop of rain.
- Wind that takes the flux over the threshold is reported as calls, as can happen with a low ceiling or a margin near 1. If it does so without a pause, that's one endless call, and only a far louder note is reported.
- If anything but whole chunks of metadata follows the samples that a WAV header states, such as a second recording, or the file ends before them, the rescan goes to the end of the file and sets `has_wrong_length`. All of it is taken for samples in the first header's format, so a later header or tag can give a false onset.
- A WAV header is refused as damaged if its block size and byte rate agree on a spacing of the samples that doesn't fit its channels.
- A rescan fails if its file shrinks while it's read. Samples that are added meanwhile aren't scanned.

## Rules for clips
- A call *sounds* for as long as the band's level stays over its *bar*, and over a quarter of its own recent level, which sinks by 60 dB a second. It sounds again from the top of a later note that's over its bar, and is over that quarter, over the wind's limit or a steady tone. It ends where it last sounded, once a trill gap and 70 ms pass with no such note.
- A *steady tone* is ten frames in a row whose flux is under a quarter of their level, and whose level falls by under a tenth.
- A call's bar is twice the highest level of the trill gap before it, and at least the floor. Until the call has had five times that level, the wind's limit at its start will do, if that's lower.
- When a call begins, an earlier one goes on under it if it's still sounding, or if it sounded within the trill gap and the new one is far louder. It then lasts at least as long as the new one, but a fast trill may not be followed past that. Otherwise it's over. Only the latest two calls are followed.
- A frame stands for the hop after its middle, so a call ends on a multiple of 5 to 10 ms, and lasts at least that long.
- A call that a gap drops counts as more of the last onset's call if it begins before the end that that span has so far.
- A clip's strength counts any call that sounds in it, even one that has no span or has outlasted its span.
- A clip that's under the shortest clip, once spans have been joined and divided, keeps its first sample and is lengthened to exactly that. It stops sooner only at the next clip's start, the stream's end or the longest clip. A shortest clip that's over the longest isn't refused.
- The added audio counts toward a clip's strength, but is in no span. So it joins no clips, and a dropped call that begins there adds nothing to the clip's length.
- Kept clips may touch. Only their starts and ends matter, and the missed onsets keep the order that they were given in.
