// A stack of layers for a painting program.

pub module

import ./engine/pixel

// How a layer's colors combine with those beneath it.
pub type Mode = pixel.Mode
