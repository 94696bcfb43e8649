import ./samples { bow_tie, ladder }

expect split_text(ladder(), 2, [5, 6]) == "(5+6)"
expect split_text(ladder(), 1, [1, 4, 5]) == "1 + (4+5)"
expect split_text(ladder(), 4, [1, 2, 7]) == "(1+2) + 7"
expect split_text(bow_tie(), 1, [1, 3, 4, 7]) == "1 + (3+4) + 7"
expect runs_text([2, 3, 4, 5, 9, 11, 12]) == "2–5, 9, 11–12"

expect pairing_rule(bow_tie(), 1)
  == "Brine is the start and the finish, so tolls 1 and 7 stand alone there, and only the rest pair up."
