import ./years { Year }

const war_years = Period { first: 1914, last: 1918 }

fn naming(figure: Int, person: Int, born: Year? = none, died: Year? = none) -> Naming {
  Naming { figure: FigureId(figure), person: PersonId(person), life: Lifetime { born, died } }
}

test "different people for different figures don't clash" {
  expect find_clashes([], war_years).is_empty()
  expect find_clashes([naming(1, 1, died: 1916), naming(2, 2, born: 1916)], war_years).is_empty()
}

test "three names for a figure are one clash, and so are three places for a person" {
  expect find_clashes([naming(1, 7), naming(1, 8), naming(1, 9)], war_years)
    == [:rival_names(FigureId(1))]
  expect find_clashes([naming(1, 7), naming(2, 7), naming(3, 7)], war_years)
    == [:two_places(PersonId(7))]
}

test "someone who wasn't alive clashes with the date, and not with everyone else" {
  expect find_clashes([naming(1, 7, died: 1900), naming(2, 8, born: 1905)], war_years)
    == [:not_alive(FigureId(1), PersonId(7))]
  expect find_clashes([naming(1, 7, died: 1916), naming(2, 8, born: 1930)], war_years)
    == [:not_alive(FigureId(2), PersonId(8))]
}

test "two people who each fit the date clash if they never met" {
  expect find_clashes([naming(1, 7, born: 1917), naming(2, 8, died: 1915)], war_years)
    == [:never_met(PersonId(8), PersonId(7))]
}
