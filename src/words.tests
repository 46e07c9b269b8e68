fn keys(text: Str) -> Text { split(text).map(each_word => each_word.key).join(" ") }

expect keys("  The DATA,\nwere *faked*!") == "the data were faked"
expect keys("Ruiz2019 Ruiz's Ruiz\u{2bc}s Ruiz\u{b9}") == "ruiz 2019 ruiz s ruiz s ruiz 1"
expect keys("Ruizª Ruizº") == "ruiz ruiz"
expect keys("Müller Mu\u{308}ller MULLER") == "muller muller muller"
expect keys("Søren Łukasz Işık IŞIK Strauß") == "soren lukasz isik isik strauss"
expect keys("con\u{fb01}dential Ｒｕｉｚ Ru\u{ad}i\u{200b}z") == "confidential ruiz ruiz"
expect keys("王小明说ok") == "王 小 明 说 ok"
expect keys("김민수") == keys(unicode.nfd("김민수"))
expect keys("... \u{200b} !") == ""

fn pieces(text: Str) -> Text {
  split_at_capitals(text, Span { start: 0, end: text.size }).map(piece => piece.key).join(" ")
}

test pieces {
  "ARuizEtAl"      => "a ruiz et al"
  "drRUIZ"         => "dr ruiz"
  "DrE\u{301}mile" => "dr emile"
  "ОИванова"       => "о иванова"
  "Ruiz"           => ""
  "RUIZ"           => ""
}

test "words are in order, and each is a piece of the text" (text: Text) {
  var end = 0
  for each_word in split(text) {
    expect end <= each_word.span.start < each_word.span.end
    expect text.slice(each_word.span.start, each_word.span.end) is not none
    end = each_word.span.end
  }
}
