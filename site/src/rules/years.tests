const war_years = Period { first: 1914, last: 1918 }

test "the years of birth and death both count as alive" {
  expect Lifetime { born: 1914, died: 1918 }.covers(war_years)
  expect not Lifetime { born: 1915, died: 1918 }.covers(war_years)
  expect not Lifetime { born: 1914, died: 1917 }.covers(war_years)
  expect Lifetime {}.covers(war_years)
}

test "a lifetime narrows a period, or misses it" {
  expect Lifetime { born: 1890, died: 1916 }.within(war_years) == Period { first: 1914, last: 1916 }
  expect Lifetime { born: 1918 }.within(war_years) == Period { first: 1918, last: 1918 }
  expect Lifetime { born: 1919 }.within(war_years) is none
  expect Lifetime { died: 1913 }.within(war_years) is none
}

test "someone who misses a period was born after it, or died before it" {
  expect Lifetime { born: 1919, died: 1980 }.absence_from(war_years) == :born_after(1919)
  expect Lifetime { born: 1850, died: 1913 }.absence_from(war_years) == :died_before(1913)
}

test "two people could meet in the year that one died and the other was born" {
  expect not Lifetime { died: 1916 }.ends_before(Lifetime { born: 1916 })
  expect Lifetime { died: 1916 }.ends_before(Lifetime { born: 1917 })
  expect not Lifetime {}.ends_before(Lifetime { born: 1917 })
}

test "an age covers only the years in which the person was alive" {
  expect Lifetime { born: 1905 }.age_label(war_years) == "aged 9–13"
  expect Lifetime { born: 1905, died: 1914 }.age_label(war_years) == "aged 9"
  expect Lifetime { born: 1919 }.age_label(war_years) is none
  expect Lifetime { died: 1950 }.age_label(war_years) is none
}

test "a lifetime's label says what's known" {
  expect Lifetime { born: 1905, died: 1980 }.label() == "1905–1980"
  expect Lifetime { born: 1905 }.label() == "born 1905"
  expect Lifetime { died: 1980 }.label() == "died 1980"
  expect Lifetime {}.label() == "dates unknown"
}
