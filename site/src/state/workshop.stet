// The design that's being worked on, and all that follows from it.
import ../music/presets
import ../picture/crystal

pub var design = presets.little_star

pub live generations = @design.generations()
pub live sprouts = crystal.sprouts_of(@generations)
