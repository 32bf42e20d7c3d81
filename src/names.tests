import ./lexer { Lexer }

test "long names whose hashes clash are still told apart" {
  text = "a_name_of_twenty_one a_name_of_twenty_two"
  var lexer = Lexer { text, at: 0 }, names = Names.new()
  first = lexer.word()
  second = Word { ..lexer.word(), tail: first.tail }
  expect [first, second, first, second].map(word => names.number(text, word)) == [0, 1, 0, 1]
}
