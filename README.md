# whitespace
A Stet package that collapses and trims whitespace over a sequence of tagged text runs.
