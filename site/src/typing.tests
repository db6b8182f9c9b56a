const sevens = Typing<Int> { text: "007", value: 7 }

expect draft_of(sevens, 7) == "007"
expect draft_of(sevens, 8) is none
expect draft_of<Int>(none, 7) is none
