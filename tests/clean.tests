// Examples of cleaning and its lookups, as a caller sees them.
import whitespace { Piece, Position, Run, clean, run }
import ./helpers { parse }

// Cleans a document that's written for `parse`, and writes it the same way, but without modes.
fn cleaned(document: Str, trim_lines: Bool = false, joins: Bool = false) -> Text {
  clean(parse(document), trim_lines, joins).pieces.map(piece => show(piece)).join("|")
}

fn show(piece: Piece<Text>) -> Text {
  match piece {
    :run(styled) => styled.text
    :object(_) => "@"
    :block_edge => "#"
  }
}

test "a space that straddles two runs stays in the first run that has it" {
  expect cleaned("a | b") == "a |b"
  expect cleaned("a| b") == "a| b"
  expect cleaned("a|\n| |\tb") == "a| ||b"
  expect cleaned("a |line: b") == "a |b"
  expect cleaned("a|b") == "a|b"
}

test "no space survives at a block edge, or at either end" {
  expect cleaned(" a |#| b ") == "a|#|b"
  expect cleaned("a | |\n|#| | b") == "a|||#||b"
  expect cleaned("#| |#") == "#||#"
  expect cleaned(" | ") == "|"
}

test "a byte order mark counts as visible" {
  expect cleaned("\u{feff}\n  Title") == "\u{feff} Title"
}

test "a vertical tab and Unicode's line separators are neither whitespace nor line breaks" {
  expect cleaned("line: \u{b}  \u{85}  \u{2028} ", trim_lines: true) == "\u{b} \u{85} \u{2028}"
}

test "an object keeps a space on each side, as a letter would" {
  expect cleaned("a  |@|  b") == "a |@| b"
  expect cleaned("@| | |@") == "@| ||@"
  expect cleaned(" |@| ") == "|@|"
  expect cleaned("a|@|b") == "a|@|b"
}

test "preformatted whitespace is kept, and doesn't absorb a space beside it" {
  expect cleaned("pre:  a\t\n |#|pre: ") == "  a\t\n |#| "
  expect cleaned("a  |pre: b |  c") == "a | b | c"
}

test "an empty run doesn't separate spaces, or shield one from an edge" {
  expect cleaned("a |pre:| b") == "a ||b"
  expect cleaned("a |pre:|#|pre:| b") == "a||#||b"
}

test "line breaks are kept only in runs that ask for it" {
  expect cleaned("a\n|line:\n\n|\nb") == "a |\n\n| b"
  expect cleaned("line:a\r|line:\nb") == "a\r|\nb"
  expect cleaned("#|line:\n|#") == "#|\n|#"
}

test "a space beside a kept line break survives, unless lines are trimmed" {
  document = "a  |line:  \n  b  \r\n| c |pre:\n d\n| e"
  expect cleaned(document) == "a |\n b \r\n| c |\n d\n| e"
  expect cleaned(document, trim_lines: true) == "a|\nb\r\n|c|\n d\n|e"
}

test "trimming lines leaves preformatted spaces and collapsed breaks alone" {
  expect cleaned("a |pre: \n | b \n c", trim_lines: true) == "a | \n | b c"
}

test "trimming lines can bring a CR and an LF together" {
  expect cleaned("line:a\r \nb") == "a\r \nb"
  expect cleaned("line:a\r \nb", trim_lines: true) == "a\r\nb"
}

test "the flat text has nothing for a block edge or an object" {
  expect clean(parse("the |#| me")).text() == "theme"
  expect clean(parse("the|@|me")).text() == "theme"
}

// The claims hold for any arguments, so only a test can notice that a default has changed.
test "by default, a run is collapsible and lines aren't trimmed" {
  expect clean([run(" a \n b ", 0)]).text() == "a b"
  expect clean([Piece.run(Run { text: " a \n b ", tag: 0 })]).text() == "a b"
  expect clean([run(" a \n b ", 0, :line_preserving)]).text() == "a \n b"
}

test "an empty document stays empty" { expect clean(List<Piece<Int>>()).pieces.is_empty() }

test "tags and modes come back, even on a run that was emptied" {
  result = clean([run("a ", "bold"), run(" ", "link", :line_preserving), :object("cat.png")])
  expect result.pieces == [run("a ", "bold"), run("", "link", :line_preserving), :object("cat.png")]
  expect result.text() == "a "
}

fn at(piece: Int, offset: Int) -> Position { Position { piece, offset } }

test "a cleaned position maps to where its character came from" {
  result = clean(parse("  é \t b |@|\n\nc  | "))
  expect result.text() == "é b  c"
  expect [0, 2, 3, 4].map(offset => result.to_original(at(0, offset))?.offset) == [2, 4, 7, 8]
  expect result.to_original(at(1, 0)) == at(1, 0)
  expect result.to_original(at(2, 0)) == at(2, 0)
  expect result.to_original(at(2, 1)) == at(2, 2)

  // The end of a run leaves out what was trimmed from it.
  expect result.to_original(at(2, 2)) == at(2, 3)
  expect result.to_original(at(3, 0)) == at(3, 0)
}

test "a caret in removed whitespace moves to where that would have been" {
  result = clean(parse(" a   b "))
  moved = List.filled_by(8, offset => result.to_cleaned(at(0, offset))?.offset)
  expect moved == [0, 0, 1, 2, 2, 2, 3, 3]
}

test "an offset inside a character maps to the same byte of that character" {
  result = clean(parse("  日  本"))
  expect result.text() == "日 本"
  expect result.to_cleaned(at(0, 3)) == at(0, 1)
  expect result.to_original(at(0, 5)) == at(0, 8)
  expect result.origin_of(6) == at(0, 9)
}

test "a blank run's one space comes from its first byte" {
  expect cleaned("a|\t\n| b") == "a| |b"
  result = clean(parse("a|\t\n| b"))
  expect result.to_original(at(1, 1)) == at(1, 1)
  expect result.to_cleaned(at(1, 2)) == at(1, 1)
}

test "a position that isn't in the document maps to none" {
  result = clean(parse(" a |#"))
  outside = each(at(-1, 0), at(2, 0), at(0, -1), at(0, 4), at(1, 2), at(0, Int.max_value()))
  expect result.to_original(outside) is none and result.to_cleaned(outside) is none
  expect result.to_original(at(0, 2)) is none
}

test "an object or a block edge is one unit long, but adds nothing to the flat text" {
  result = clean(parse("  a  |@|#| b"))
  inside = at(each(1, 2), each(0, 1))
  expect result.to_cleaned(inside) == inside and result.to_original(inside) == inside
  outside = at(inside.piece, each(-1, 2))
  expect result.to_cleaned(outside) is none and result.to_original(outside) is none
  expect result.text() == "a b" and result.origin_of(2) == at(3, 1)
}

test "an empty run isn't one unit long" {
  result = clean([run("", 0)], join_cjk_lines: each(false, true))
  expect result.to_cleaned(at(0, 1)) is none and result.to_original(at(0, 1)) is none
}

test "a byte of the flat text maps to the piece that it came from" {
  result = clean(parse("#| |  a |@||  b|#"))
  expect result.text() == "a  b"
  origins = List.filled_by(4, offset => result.origin_of(offset))
  expect origins == [at(2, 2), at(2, 3), at(5, 0), at(5, 2)]
  expect result.origin_of(each(-1, 4, Int.min_value(), Int.max_value())) is none
  expect clean(List<Piece<Int>>()).origin_of(0) is none
}

test "a search hit that spans runs is traced from its first byte to just past its last" {
  result = clean(parse("the  sea |\n  café  |  opens"))
  start = result.text().find_bytes("sea café") else panic("it's in the text")
  expect result.origin_of(start) == at(0, 5)
  expect result.origin_of(start + "sea café".size - 1) == at(1, "\n  café".size - 1)
}

fn joined(document: Str, trim_lines: Bool = false) -> Text {
  cleaned(document, trim_lines, joins: true)
}

test "wrapped Chinese is joined, but not by default" {
  expect joined("我们在河边\n看到水獭") == "我们在河边看到水獭"
  expect cleaned("我们在河边\n看到水獭") == "我们在河边 看到水獭"
  expect clean([run("日\n本", 0)]).text() == "日 本"
}

test "a wrap goes whole, with or without trimming lines" {
  trim_lines = each(false, true)
  expect joined("です。 \r\n\t カワウソ", trim_lines) == "です。カワウソ"
  expect joined("\n一\n二\r三\n\n四\n", trim_lines) == "一二三四"
}

test "whitespace with no line break in it isn't a wrap" {
  expect joined("日 \t本") == "日 本"
  expect joined("日\u{c}本") == "日 本"
  expect joined("日\n本 語\n") == "日本 語"
}

test "a line break beside anything else is still a space" {
  expect joined("日\nStet\n本") == "日 Stet 本"
  expect joined("수달\n강") == "수달 강"
  expect joined("日\n🙂") == "日 🙂"
  expect joined("日\n|@|\n本") == "日 |@| 本"
  expect joined("日\n|#|\n本") == "日|#|本"
}

test "each range of characters includes both its ends, and nothing beyond them" {
  expect joined("𠮷\n野，\nｶ") == "𠮷野，ｶ"
  for char in "\u{3000}\u{30ff}\u{3400}\u{9fff}\u{f900}\u{faff}\u{ff01}\u{ff9f}\u{20000}\u{3ffff}".chars {
    expect joined("日\n{char}") == "日{char}"
  }

  for char in "\u{2fff}\u{3100}\u{33ff}\u{a000}\u{f8ff}\u{fb00}\u{ff00}\u{ffa0}\u{1ffff}\u{40000}".chars {
    expect joined("日\n{char}") == "日 {char}"
  }
}

test "a wrap may be spread over runs, between characters of any mode" {
  expect joined("日 | |\n|pre:| 本") == "日||||本"
  expect joined("pre:日|\n|line: 本") == "日||本"
  expect joined("line:日 |\r|pre:本") == "日||本"
}

test "whitespace that must be kept stops a join" {
  expect joined("line:日 \n 本") == "日 \n 本"
  expect joined("line:日 \n 本", trim_lines: true) == "日\n本"
  expect joined("pre:日\n本") == "日\n本"
  expect joined("日\n|pre: |本") == "日 | |本"
}

test "a joined wrap maps like any other removed whitespace" {
  result = clean(parse("日\n  本"), join_cjk_lines: true)
  expect result.text() == "日本"
  expect result.to_original(at(0, 3)) == at(0, 6)
  expect result.origin_of(3) == at(0, 6)
  expect result.to_cleaned(at(0, each(3, 4, 5, 6))) == at(0, 3)
}

test "wrapped dialogue is joined at its quotes, ellipses and dashes" {
  dialogue = "他说：\n“你好”\n然后……\n走了——\n再见"
  expect joined(dialogue) == "他说：“你好”然后……走了——再见"
  expect cleaned(dialogue) == "他说： “你好” 然后…… 走了—— 再见"
}

test "each shared mark joins to an ideograph on either side, and other marks don't" {
  for mark in "\u{b7}\u{200b}\u{2014}\u{2015}\u{2018}\u{2019}\u{201c}\u{201d}\u{2025}\u{2026}".chars {
    expect joined("日\n{mark}\n本") == "日{mark}本"
  }

  for mark in "\u{2013}\u{2027}".chars { expect joined("日\n{mark}\n本") == "日 {mark} 本" }
}

test "a shared mark only joins to Chinese or Japanese, and only at a wrap" {
  expect joined("“Yes”\n“No”") == "“Yes” “No”"
  expect joined("“好”\n“走”") == "“好” “走”"
  expect joined("wait…\nwhat") == "wait… what"
  expect joined("好”\n|@|\n他") == "好” |@| 他"
  expect joined("他说 “好”") == "他说 “好”"
  expect joined("line:好” \n 他") == "好” \n 他"
}

test "a wrap beside a shared mark may be spread over runs of any mode" {
  expect joined("说\n | |pre:“好”|\r\n吧") == "说||“好”|吧"
}

test "a wrap after a variant ideograph is joined" {
  for char in "\u{e0100}\u{e01ef}".chars { expect joined("葛{char}\n城") == "葛{char}城" }
  for char in "\u{e00ff}\u{e01f0}\u{fe0f}".chars { expect joined("葛{char}\n城") == "葛{char} 城" }
}

test "joining can't tell Korean's hanja and brackets from Chinese or Japanese" {
  expect joined("大韓民國\n憲法은") == "大韓民國憲法은"
  expect joined("「수달」\n「강」") == "「수달」「강」"
  expect cleaned("大韓民國\n憲法은") == "大韓民國 憲法은"
  expect cleaned("「수달」\n「강」") == "「수달」 「강」"
}

test "joining goes by the one character on each side of a wrap" {
  expect joined("ＡＢＣ\nＤＥＦ") == "ＡＢＣＤＥＦ"
  expect joined("“Yes”\n他") == "“Yes”他"
  expect joined("然后…\n…走") == "然后… …走"
}

test "an ideographic space counts as Chinese or Japanese, and a no-break space doesn't" {
  expect joined("日\n\u{3000}\n本") == "日\u{3000}本"
  expect joined("日\n\u{a0}\n本") == "日 \u{a0} 本"
}
