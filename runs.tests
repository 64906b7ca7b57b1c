import ./roles { Role }

fn around(before: Role, after: Role) -> Surroundings {
  Surroundings { before: Behind { role: before }, after: Ahead { role: after } }
}

fn alone(text: Str, mode: Mode) -> Text { clean(text, mode, Options {}, around(:edge, :edge)).text }

test alone {
  "", :collapsible                          => ""
  " \t\r\n\x0c", :collapsible               => ""
  "  one   two  ", :collapsible             => "one two"
  "one\ttwo\r\nthree", :collapsible         => "one two three"
  "é  日本\n語 ", :collapsible              => "é 日本 語"
  "\u{a0}  \u{3000}\u{200b}", :collapsible  => "\u{a0} \u{3000}\u{200b}"
  " one\t\ttwo\n\nthree ", :line_preserving => "one two\n\nthree"
  "\none\r\ntwo\r", :line_preserving        => "\none\r\ntwo\r"
  "one  \n  two", :line_preserving          => "one \n two"
  " one\t\ttwo \n ", :preformatted          => " one\t\ttwo \n "
}

fn between(before: Role, text: Str, after: Role) -> Text {
  clean(text, :collapsible, Options {}, around(before, after)).text
}

test between {
  :content, "  a  ", :content => " a "
  :space, "  a  ", :content   => "a "
  :content, "  a  ", :edge    => " a"
  :content, "  ", :content    => " "
  :content, "  ", :edge       => ""
  :edge, "  ", :content       => ""
}
