// The studio holds the piece that's being composed.
import ../rules/presets { Preset }

pub var piece = Preset.nocturne.piece()

pub live system = @piece.system
pub live ring = @piece.ring
pub live scale = @piece.scale
pub live home = @system.home()
pub live planets = @system.outward()
pub live voices = @system.voices()
