import ./reference { ansi, hex }

fn token_of(text: Str) -> Token {
  var scanner = tokens.Scanner()
  scanner.push(ansi(text))
  scanner.next() else panic("the test gives a whole sequence")
}

test "replies are read" {
  expect reply_in(token_of("␛[3;7R")) == :cursor(2, 6)
  expect reply_in(token_of("␛]11;rgb:1e1e/2020/ffff␛\\")) == :color(:background, hex(0x1e20ff))
  expect reply_in(token_of("␛]4;9;rgb:f/80/000\u{7}")) == :color(:numbered(9), hex(0xff8000))
  expect reply_in(token_of(each("␛[A", "␛]11;rgb:1/2\u{7}", "␛]4;256;rgb:0/0/0\u{7}"))) is none
}

test "a program's own questions are noticed" (question: Question) {
  var scanner = tokens.Scanner(), noticed = List<Question>()
  scanner.push(question.sequence())
  while scanner.next() is some(token) { noticed.append(asked_by(token)) }
  expect noticed == [if question is :margin(..) { :cursor } else { question }]
}

test "a program's changes to the colors are noticed" {
  expect colors_set_by(token_of("␛]4;1;red;2;?;3;#123\u{7}")) == [:numbered(1), :numbered(3)]
  expect colors_set_by(token_of("␛]10;?;white\u{7}")) == [:background]
  expect colors_reset_by(token_of("␛]111\u{7}")) == [:background]
  expect colors_reset_by(token_of("␛]104;5\u{7}")) == [:numbered(5)]
}
