// Collapses and trims whitespace over a sequence of tagged text runs.

pub module

import ./roles

pub type Mode = roles.Mode
