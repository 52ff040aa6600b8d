// Tells a tone from wind. There are two tests, and they differ on purpose.
//
// A Watch asks for a tone, whose level may fall, as a whistle's does in its echo. A clip asks for a
// sustained tone, which keeps its level too, so that a dying echo isn't taken for a new note.

// Wind's flux is about half of its level, and a tone's is under this share.
const tone_flux_share = 0.25

// A sustained tone keeps over this share of its level from one frame to the next.
const sustained_share = 0.9

// In a narrow band wind can pass either test, but seldom for this many frames in a row.
pub const tone_frames = 10

// Whether a frame could be part of a tone.
pub inline fn has_tone_flux(level: F64, flux: F64) -> Bool { flux < tone_flux_share * level }

// Whether a frame could be part of a sustained tone.
pub inline fn is_sustained(level: F64, flux: F64, last_level: F64) -> Bool {
  has_tone_flux(level, flux) and level > sustained_share * last_level
}
