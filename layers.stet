// A stack of layers for a painting program.

pub module
