# Notes

## Open questions
- **May the end of a deeply wavering call hide the next, if the stream starts in it?** Say that a stream starts in the last 60 ms of a whistle whose amplitude is 0.05 (1 + 0.5 cos 20πt) at t seconds. A note of amplitude 0.02 at 0.5 s then gets no onset, since the whistle is too short for a tone and stops from under three fifths of its loudest. That goes against rule 8. Mending it would change answers, so for now README.md gives it as a limit.

## Rules that must always hold
Rules 5 to 8 have the exceptions that README.md gives under Limits, and no others.

1. Onsets come in order, and none is at a sample that I haven't delivered yet.
2. Whatever the sound, two onsets are never closer than my minimum gap, and are more than a trill gap apart.
3. The threshold never leaves my floor and ceiling.
4. A block of any length gives its onsets and clips without allocating or freeing memory, and without a crash or a hang.
5. A call is counted once. One note in the band that doesn't overload the recorder is one onset, even with both gaps at 0. A trill that keeps its loudness, or changes it gradually, isn't counted again partway through, unless its echoes overlap or another call passes over it.
6. A gusty afternoon doesn't flood my card, unless it rains or the gusts overload the recorder.
7. A sudden call that stands clear of the wind and of other calls is reported. So is one that's ten times as loud as a faint sound that goes on and on, unless an onset has just been reported. Over a steady tone, that holds with any margin up to 5.
8. A call of up to 3 s doesn't hide the next one, once it's over and both gaps have passed, even if it began in a gust or before the stream did. A trill hides no more than a whistle of its length and loudness.
9. The same samples and settings give the same onsets and clips, however they're cut into blocks, live or from a file. No clip setting changes an onset or the threshold.
10. Every onset is in exactly one clip. Clips are never empty, never overlap, never exceed my longest clip, and lie within the audio that I've delivered and was told to keep.
11. Each clip is given once, in order, and never changes. It comes no later than the block that takes the stream a lead-in, a trill gap and 100 ms past its end.
12. Every sample that's kept without a shortest clip is still kept with one.

## Other rules
README.md says what a *level* and a *loud* frame are.

### Measuring a frame
- A frame is the smallest power of two of samples that lasts 10 ms, and a *hop* is half a frame. An onset is put at the middle of the frame that reveals it, so onsets fall on multiples of 5 to 10 ms.
- A band's ends are rounded to bins that are 50 to 100 Hz apart. The two lowest bins are never used.
- The first frame and a half of a stream is taken for wind. Samples after the last whole frame aren't judged.
- A frame's *backdrop* ends 22 ms before it, to the nearest hop, which leaves out a sudden note's own rise. From there it goes back at least a trill gap, and at most one and a half trill gaps plus five hops.
- A frame is *far louder* if its level is over five times that of every frame in its backdrop.
- The band's *recent peak* is the highest level in the later part of the backdrop, which goes back between half a trill gap and a whole one, and a few hops more.
- The *wind's limit* is 4 to 16 times the band's lowest level in the last 16 frames, and is higher in a narrower band. Any more of a level isn't taken for wind.

### Following the call
- A call goes on while notes keep coming. A note's flux is over the threshold, or else over both half of the lowest threshold that the call has had and half of the wind's limit. A trill whose notes sink under that for longer than the trill gap can be counted again.
- While a call goes on, a loud frame begins another only if it's far louder. That doesn't reset the call's lowest threshold, so a faint trill that goes on under it is seldom counted again.
- The note that begins a call begins no other during its *first rise*, which lasts for as long as each frame is over twice as loud as the one 22 ms before it.
- A held call has *just paused* while the recent peak is over the wind's limit and under the threshold. A note then takes its call up again, with the hold's limit as the call's lowest threshold. So a steady whistle and a trill that's no louder, and starts within half a trill gap of its end, are one call. Any other trill may get an onset of its own, at its start. If a gust hid the whistle, the trill may be reported late instead.
- Wind that keeps the flux over the threshold without a pause, as it can with a low ceiling or a margin near 1, is one endless call. Only a far louder note is then reported.
- A call that begins within the minimum gap or the trill gap of the last onset is dropped, and not reported late. Being dropped doesn't restart the gap.

### Watching for a call whose start wasn't heard
- Such a call is *found* once it's a tone, or has stopped at once and stayed quiet for eight frames. A *tone* is ten frames in a row whose flux is under a quarter of their level. A *stop* is a fall of 5 to 20 times in 22 ms, which is more in a narrower band. A stream's first ten frames may fall from its loudest level so far instead.
- That tone needs three quarters of the band's loudest level lately, and that stop three fifths. So a hum or a faint bird in the lulls of a gust starts no hold.
- The sound that a stream starts in is found as soon as it's a tone or stops at once, unless by then it has doubled or halved, a new sound has risen or 1,000 frames have passed. Its hold can go down to the floor. It isn't reported, and nor is the rest of its trill. If a stream starts between the notes of a trill, or in the last 20 ms of one, the next note is reported.

### Holding a call
- A loud frame is *sudden* if its level is over three times the one 22 ms before it. A sudden frame or a found call starts or renews a *hold*, for 5 s and a trill gap. In a hold, the threshold is at most the margin times the recent peak.
- A noise that swells on past its sudden rise is a gust, and ends the hold. It may reach about 1.7 times that rise in a band of 2 kHz, and less in a narrower one. A trill's later notes are measured by its greatest rise. A steady tone may swell to any level.
- A hold brings the threshold no lower than it was before the call, for as long as the flux shows that wind going on, within the wind's limit. Otherwise that limit sinks at the usual pace. The hold is over once the recent peak asks for under 1.75 times the limit, but lasts at least three frames.
- In a hold, the steady frames of a far louder note don't raise the threshold while the call that it cut into goes on, so a cricket is seldom counted again after a whistle.

### Moving the threshold
- The threshold meets a rising wind in about 0.1 s, and takes a second or more to come down, except in a hold. During a call it rises by at most 20 dB a second.
- During a tone, and for four frames after it, the threshold follows the band with a margin of at most 2.5. A sound that warbles or is harsh gets the margin that I set.

### Clips
- A call *sounds* for as long as the band's level stays over its *bar*, and over a quarter of its own recent level, which sinks by 60 dB a second. It sounds again from the top of a later note that's over its bar, and is over that quarter, over the wind's limit or a sustained tone. It ends where it last sounded, once a trill gap and 70 ms pass with no such note.
- A *sustained tone* is a tone whose level also falls by under a tenth in each of its ten frames.
- A call's bar is twice the highest level of the trill gap before it, and at least the floor. Until the call has had five times that level, the wind's limit at its start will do, if that's lower.
- When a call begins, an earlier one goes on under it if it's still sounding, or if it sounded within the trill gap and the new one is far louder. It then lasts at least as long as the new one, but a fast trill may not be followed past that. Otherwise it's over. Only the latest two calls are followed.
- A frame stands for the hop after its middle, so a call ends on a multiple of 5 to 10 ms, and lasts at least that long.
- A clip's strength counts any call that sounds in it, even one that has no span or has outlasted its span.
- A shortest clip that's over the longest isn't refused.
- Kept clips may touch. Only their starts and ends matter, and the missed onsets keep the order that they were given in.

### Files
- If anything but whole chunks of metadata follows the samples that a WAV header states, such as a second recording, or the file ends before them, the rescan goes to the end of the file and sets `has_wrong_length`. All of it is taken for samples in the first header's format, so a later header or tag can give a false onset.
- A WAV header is refused as damaged if its block size and byte rate agree on a spacing of the samples that doesn't fit its channels.
- A rescan fails if its file shrinks while it's read. Samples that are added meanwhile aren't scanned.
