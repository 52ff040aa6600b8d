# Reviews

## 2027-01-08, at c3e3d0a

Four bugs, all with trills. None was found in the shortest clip or in reading files.

### What was tried
Both released crates, from a Rust caller and through `hedge`. All sounds were made up.
- 3,724 mixes of stream and settings, at 1,000 to 192,000 samples a second, with up to 3 channels and 17 bands, and with gaps and clip lengths from the least to about the most. Each clip was the one that a shortest clip of 0 gives, lengthened as NOTES.md says. Live and file agreed exactly.
- Over 10,000 sounds with a known answer: notes, warbles, trills that sweep, fade or echo, whistles followed by trills, and calls after others or over a cricket or a hum.
- WAV files that were empty, cut short, joined, nested, tagged, wrongly sized, RF64, behind a link, piped, or cut during the rescan. Each was read rightly, warned of or refused.
- Bad settings and short buffers, which were refused. With clips, a day live took 3.1 s, and a rescan of six hours in eight bands took 1 s. The largest shortest clip cost no more time.

### Bugs, worst first
Unless it says otherwise, an input has 8 s at 48,000 samples a second, a band of 3,000 to 5,000 Hz, the default settings and a white hiss of RMS 0.001. A note is a sine that starts at phase 0, and fades evenly in and out over 3 ms of its length. `hedge listen` and `hedge rescan` gave the same answers.

**1. A whistle that leads into a trill is counted again in the middle of the trill, and that can hide a real call.**
- Input: a note from 1 to 1.3 s, at 3,800 Hz and amplitude 0.3. Then 30 notes of 30 ms at 4,500 Hz and amplitude 0.03, one each 60 ms from 1.35 s.
- Right answer: an onset at 1 s, and at most one more at 1.35 s, where the trill starts. Nothing begins after that, and a trill that keeps its loudness is one call (SPEC.md, and rule 5 of NOTES.md).
- It gave: onsets at 0.997 and **2.016 s**, which is at the trill's twelfth note.
- Now add a note of 150 ms at 2.3 s, at 3,500 Hz and amplitude 0.6. It's twenty times as loud as the trill, so it should be reported (rule 8). **It isn't**, since it's within the minimum gap of the false onset. With no whistle, it is.
- This is common. The false onset came for whistles of 0.3 and 0.5 s, pauses of 30 to 100 ms and trills of amplitude 0.03 to 0.3, with no hiss, and at 16,000 and 44,100 samples a second. It didn't for whistles of 0.2 s or less.

**2. A fast trill hides a faint call after it's over.**
- Input: 105 notes of 13 ms at 4,000 Hz and amplitude 0.3, one each 19 ms from 1 s, which end at 2.99 s. Then a note of 150 ms at 3.35 s, at 4,500 Hz and amplitude 0.008.
- Right answer: onsets at 1 and 3.35 s, and a clip to 4 s. A call of up to 3 s doesn't hide the next (rule 10). This one is 360 ms later, and has over three times the amplitude that it needs alone, where 0.0025 is enough.
- It gave: one onset, at 0.997 s, and a clip to 3.492 s. A note of 0.006 at 3.55 s gets **no onset and no clip**. After a whistle as long and as loud as the trill, the note at 3.35 s is reported.
- It was seen only with notes 18 to 22 ms apart, and in 3 of 600 random trills.

**3. A passing call cuts short the clip of a fast trill that goes on under it.**
- Input, at 16,000 samples a second: 247 notes of 14.3 ms at 4,700 Hz and amplitude 0.0126, one each 20.2 ms from 1.05 s, which end at 6.03 s. Over them, a note of 199 ms at 3.991 s, at 4,112 Hz and amplitude 0.126, which fades in over 20 ms.
- Right answer: one clip from 0.8 to 6.54 s, as the trill gets alone. It never pauses or softens, and NOTES.md says that an earlier call goes on under a far louder one.
- It gave: 0.798 to **4.692 s**, in ten of ten draws of the hiss. The trill's last 1.3 s aren't kept.
- This is rare: 2 of 600 random trills under a call ten times as loud.

**4. A cricket is counted again, a second or two after a far louder whistle.**
- Input: 100 notes of 30 ms at 4,700 Hz and amplitude 0.004, one each 60 ms from 1 s. Over them, a note from 3 to 4 s, at 3,800 Hz and amplitude 0.3.
- Right answer: onsets at 1 and 3 s. NOTES.md says that a cricket isn't counted again after a whistle. README.md allows it only for a warble, or a whistle that isn't far louder.
- It gave: a third onset at about **5.1 s**, in 8 of 20 draws of the hiss. The cricket alone was one onset in all of 40 draws.

### For the owner to decide
These follow the written rules, or are near enough that you may accept them.
- **Should a bird that repeats a chirp get full-length clips?** With a shortest clip of 3 s, ten chirps of 150 ms, one each second, give nine touching clips of 1 s and one of 3 s. So nine of ten are too short for the species program. This is the first open question in NOTES.md, and it arises whenever separate clips start under 3 s apart.
- **Should a shortest clip that's over the longest be refused?** `shortest_ms: 15_000` with the other defaults gives a clip of 10 s, with no warning.
- **Is a short last clip acceptable?** With a shortest clip of 3 s, a chirp 1 s before the stream's end gets 1.25 s.
- **Should a call that's sounding when the stream starts be kept?** A whistle from 0 to 2 s gets no onset and no clip. That matters if a recording is split into files.
- **Should the soft buzz that ends a song be kept?** Take bug 1's whistle, and then 150 notes of 18 ms at 4,500 Hz and amplitude 0.045, one each 20 ms from 1.3 s. The song ends at 4.3 s, and its clip at 1.8 s. README.md gives this as a limit.
- **Is a loud whistle just outside the band a call?** One from 1 to 3 s, at 2,500 Hz and amplitude 0.5, gives an onset at its start and another at its end, each with a clip of strength 0.005.
- **Is an echoing trill that's counted twice acceptable?** It happened for 5 of 600, whose echoes halved every 50 to 90 ms. README.md's limits don't mention it.
