import ./reference { ansi }

fn actions_of(text: Str) -> List<Action> {
  var scanner = tokens.Scanner(), found = List<Action>()
  scanner.push(ansi(text))
  while scanner.next() is some(token) { found.append(of(token)) }
  found
}

test "a number that's left out or 0 counts as 1" {
  expect actions_of("␛[H␛[;5H␛[0A") == [:move_to(0, 0), :move_to(0, 4), :move_down(-1)]
  expect actions_of("␛[r␛[2;9r") == [:set_region(0, none), :set_region(1, 9)]
}

test "one sequence can set several modes" {
  expect actions_of("␛[?7;25;1049l") == [:set_mode(:autowrap, false), :switch_screen(false, true)]
}

test "titles, queries and keyboard settings don't touch the screen" {
  expect actions_of("␛]0;title\u{7}␛[6n␛[>4;2m␛[2 q␛=\u{7}") == []
  expect actions_of("␛ktitle␛\\") == [:should_not_move]
}

test "pictures and rare sequences could do anything" {
  expect actions_of(each("␛P0;1q~␛\\", "␛_Ga=T␛\\", "␛[1;1;2;2$z", "␛#6")) == [:unknown]
}

test "a link ends at an empty address" {
  expect actions_of("␛]8;;file:a␛\\␛]8;id=1;␛\\") is [:set_link(some(_)), :set_link(none)]
}
