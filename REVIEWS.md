# Reviews

## 2027-01-08, at c3e3d0a

Four bugs, all with trills. None was found in the shortest clip or in reading files.

### What was tried
Both released crates, from a Rust caller and through `hedge`. All sounds were made up.
- 3,724 mixes of stream and settings, at 1,000 to 192,000 samples a second, with up to 3 channels and 17 bands, and with gaps and clip lengths from the least to about the most. Each clip was the one that a shortest clip of 0 gives, lengthened as NOTES.md says. Live and file agreed exactly.
- Over 10,000 sounds with a known answer: notes, warbles, trills that sweep, fade or echo, whistles followed by trills, and calls after others or over a cricket or a hum.
- WAV files that were empty, cut short, joined, nested, tagged, wrongly sized, RF64, behind a link, piped, or cut during the rescan. Each was read rightly, warned of or refused.
- Bad settings and short buffers, which were refused. With clips, a day live took 3.1 s, and a rescan of six hours in eight bands took 1 s. The largest shortest clip cost no more time.

### Bugs, worst first
Unless it says otherwise, an input has 8 s at 48,000 samples a second, a band of 3,000 to 5,000 Hz, the default settings and a white hiss of RMS 0.001. A note is a sine that starts at phase 0, and fades evenly in and out over 3 ms of its length. `hedge listen` and `hedge rescan` gave the same answers.

**1. A whistle that leads into a trill is counted again in the middle of the trill, and that can hide a real call.**
- Input: a note from 1 to 1.3 s, at 3,800 Hz and amplitude 0.3. Then 30 notes of 30 ms at 4,500 Hz and amplitude 0.03, one each 60 ms from 1.35 s.
- Right answer: an onset at 1 s, and at most one more at 1.35 s, where the trill starts. Nothing begins after that, and a trill that keeps its loudness is one call (SPEC.md, and rule 5 of NOTES.md).
- It gave: onsets at 0.997 and **2.016 s**, which is at the trill's twelfth note.
- Now add a note of 150 ms at 2.3 s, at 3,500 Hz and amplitude 0.6. It's twenty times as loud as the trill, so it should be reported (rule 8). **It isn't**, since it's within the minimum gap of the false onset. With no whistle, it is.
- This is common. The false onset came for whistles of 0.3 and 0.5 s, pauses of 30 to 100 ms and trills of amplitude 0.03 to 0.3, with no hiss, and at 16,000 and 44,100 samples a second. It didn't for whistles of 0.2 s or less.

**2. A fast trill hides a faint call after it's over.**
- Input: 105 notes of 13 ms at 4,000 Hz and amplitude 0.3, one each 19 ms from 1 s, which end at 2.99 s. Then a note of 150 ms at 3.35 s, at 4,500 Hz and amplitude 0.008.
- Right answer: onsets at 1 and 3.35 s, and a clip to 4 s. A call of up to 3 s doesn't hide the next (rule 10). This one is 360 ms later, and has over three times the amplitude that it needs alone, where 0.0025 is enough.
- It gave: one onset, at 0.997 s, and a clip to 3.492 s. A note of 0.006 at 3.55 s gets **no onset and no clip**. After a whistle as long and as loud as the trill, the note at 3.35 s is reported.
- It was seen only with notes 18 to 22 ms apart, and in 3 of 600 random trills.

**3. A passing call cuts short the clip of a fast trill that goes on under it.**
- Input, at 16,000 samples a second: 247 notes of 14.3 ms at 4,700 Hz and amplitude 0.0126, one each 20.2 ms from 1.05 s, which end at 6.03 s. Over them, a note of 199 ms at 3.991 s, at 4,112 Hz and amplitude 0.126, which fades in over 20 ms.
- Right answer: one clip from 0.8 to 6.54 s, as the trill gets alone. It never pauses or softens, and NOTES.md says that an earlier call goes on under a far louder one.
- It gave: 0.798 to **4.692 s**, in ten of ten draws of the hiss. The trill's last 1.3 s aren't kept.
- This is rare: 2 of 600 random trills under a call ten times as loud.

**4. A cricket is counted again, a second or two after a far louder whistle.**
- Input: 100 notes of 30 ms at 4,700 Hz and amplitude 0.004, one each 60 ms from 1 s. Over them, a note from 3 to 4 s, at 3,800 Hz and amplitude 0.3.
- Right answer: onsets at 1 and 3 s. NOTES.md says that a cricket isn't counted again after a whistle. README.md allows it only for a warble, or a whistle that isn't far louder.
- It gave: a third onset at about **5.1 s**, in 8 of 20 draws of the hiss. The cricket alone was one onset in all of 40 draws.

### For the owner to decide
These follow the written rules, or are near enough that you may accept them.
- **Should a bird that repeats a chirp get full-length clips?** With a shortest clip of 3 s, ten chirps of 150 ms, one each second, give nine touching clips of 1 s and one of 3 s. So nine of ten are too short for the species program. This is the first open question in NOTES.md, and it arises whenever separate clips start under 3 s apart.
- **Should a shortest clip that's over the longest be refused?** `shortest_ms: 15_000` with the other defaults gives a clip of 10 s, with no warning.
- **Is a short last clip acceptable?** With a shortest clip of 3 s, a chirp 1 s before the stream's end gets 1.25 s.
- **Should a call that's sounding when the stream starts be kept?** A whistle from 0 to 2 s gets no onset and no clip. That matters if a recording is split into files.
- **Should the soft buzz that ends a song be kept?** Take bug 1's whistle, and then 150 notes of 18 ms at 4,500 Hz and amplitude 0.045, one each 20 ms from 1.3 s. The song ends at 4.3 s, and its clip at 1.8 s. README.md gives this as a limit.
- **Is a loud whistle just outside the band a call?** One from 1 to 3 s, at 2,500 Hz and amplitude 0.5, gives an onset at its start and another at its end, each with a clip of strength 0.005.
- **Is an echoing trill that's counted twice acceptable?** It happened for 5 of 600, whose echoes halved every 50 to 90 ms. README.md's limits don't mention it.

## 2027-01-08, a second review, at 1435bf2

Five more bugs, numbered on from the first review's. In the worst two, a bird that repeats a whistle is lost for as long as it sings.

### What was tried
Both released crates, from a Rust caller and through `hedge`. All sounds were made up.
- Series of whistles through a gust, streams that start during a call or with silence, dropouts, rain, wind that overloads the recorder, and trills of two minutes.
- 24,000 random sounds with a known answer, many with other margins, gaps and bands than the defaults: glides, wavering notes, songs, trills in gusts, and calls after others or over a faint sound.
- 500 rescans at once on one thread, rescans on 32 threads, 3,000 that were dropped, limits on memory, 1,000 bands, odd paths, and a file that was replaced during its rescan. Each that was awaited gave the right answer or an error, and none left a file open.
- Three days live through one `Clipper`. It had the right number of onsets, every clip began where it should, and no block took over 1 ms.

### Bugs, worst first
Inputs are as in the first review, unless they say otherwise. Each was seen both live and from a file.

**5. After one gust, a bird that repeats a whistle isn't heard again, though the air is calm.**
- Input, of 120 s: 35 notes of 3 s at 3,800 Hz and amplitude 0.1, one each 3.4 s from 1 s, which fade in over 20 ms. From 4 to 10 s there's one gust, in which the hiss's RMS at t seconds is 0.001 + 0.05 sin²(π (t − 4) / 6).
- Right answer: an onset at each of the 32 whistles from 11.2 s on. The gust may hide the one at 7.8 s, but a call of up to 3 s doesn't hide the next (rule 10), and a sudden call that stands clear of the wind is reported (rule 5). With no gust, all 35 are.
- It gave: onsets at 1.003 and 4.4 s, and then **no onset and no clip for the last 112 s**, in ten of ten draws of the hiss.
- This is common. With a gust of 0.1, it happened for a fade of 3 ms too, and for whistles of 1 s each 1.5 s. With one of 0.2, it happened for whistles of 0.5 s each 1.25 s, and in half of the draws for chirps of 150 ms each 0.6 s.

**6. A stream that starts during a whistle loses the calls after it too.**
- Input, of 91 s: 100 notes of 0.5 s at 3,800 Hz and amplitude 0.1, one each 0.9 s from 0 s.
- Right answer: 99 onsets, from 0.9 s. NOTES.md leaves out only the call that's already sounding, and that one mustn't hide the next (rule 10). If the notes start at 0.05 s, all 100 are reported.
- It gave: **no onset and no clip at all**.
- One whistle is enough to hide another bird. After a note of amplitude 0.3 from 0 to 1 s, a note of 150 ms at 1.5 s, at 4,500 Hz and amplitude 0.2, gets no onset.
- This is common where a recording is split into files. Three series of whistles were each cut at five places inside a whistle, and none of the 15 had an onset.

**7. With a margin of 4, a faint steady tone hides a call ten times as loud.**
- Input, of 20 s, with the margin of 4 that README.md suggests for gusts: a note from 1 s to the end, at 4,500 Hz and amplitude 0.01. Over it, a note of 150 ms at 15 s, at 3,600 Hz and amplitude 0.1, which fades in over 20 ms.
- Right answer: onsets at 1 and 15 s, as with the default margin. Rule 8 makes no exception for the margin.
- It gave: **no onset and no clip at 15 s**, in 20 of 20 draws.
- This is at the rule's edge. An amplitude of 0.11 is heard, and so is a fade of 10 ms. With a margin of 5, even 0.12 is missed.

**8. With a narrow band and a long trill gap, a call can be missed 10 s after the last.**
- Input, of 200 s, with a band of 3,700 to 3,900 Hz, a trill gap of 3,000 ms and a steady hiss of RMS 0.01: 20 notes of 150 ms at 3,800 Hz and amplitude 0.02, one each 10 s from 1 s.
- Right answer: 20 onsets, since both gaps have long passed (rule 10). With a trill gap of 1,500 ms or less, every note is reported.
- It gave: in ten draws, **no onset for 2 of the 200 notes**. With a margin of 2 it missed 10, and with that margin and an amplitude of 0.015 it missed 49.
- This is rare, and takes unusual settings.

**9. A chirp in the first 30 ms of a stream gets a clip of 10 s.**
- Input, of 20 s, with a steady hiss of RMS 0.02: a note of 150 ms at 0.025 s, at 3,800 Hz and amplitude 0.04.
- Right answer: a clip from 0 to about 0.68 s. The note stops at once, and the wind never rises. The same note at 0.04 s gets 0 to 0.692 s.
- It gave: **0 to 10 s**, in ten of ten draws. Nothing is lost but room on the card.

### For the owner to decide
- **Should gusts that overload the recorder cost clips?** Take ten minutes at 16,000 samples a second of the rumble in src/scenes.tests, with an RMS of 0.5 sin²(π t / 10), so that 1% of the samples are cut off at full scale. A band of 500 to 1,500 Hz gives 233 onsets and keeps 214 s, and with a margin of 4 it still keeps 141 s. That follows the rule for sudden noises, but goes against rule 6. A floor of 0.02 stopped it, which README.md doesn't suggest.
- **Should rain be kept?** Three clicks a second at random, each a noise of RMS 0.01 to 0.1 that dies away in a few milliseconds, keep 105 s of 120. NOTES.md says that a knock is a call, but README.md doesn't warn that a wet day could fill the card.
- **Should silence at a stream's start be skipped?** If a recorder's first 1,024 samples are 0, a steady hiss of RMS 0.005 after them gives an onset and a clip of 10 s.
- **May a call that overloads the recorder count twice with both gaps at 0?** Seven of about 400 notes of twice full scale gave two to four onsets, against rule 9. None did with the default gaps.

## Since then
Bugs 1, 2, 5, 6 and 7 are mended. The owner accepts the rest of both reviews, and README.md has what still happens under Limits.
