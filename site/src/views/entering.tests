import test_tabs { css }
import ../playing {
  bijous_reign, close_bred_reign, draws, first_moves, looks_of, resume, resume_after,
}
import ../rules/habits { honest }

with test_tabs

const bijou = looks_of([10, 7, 3, 11, 10, 8])

test "each dog of the line is shown with its show points and deductions" {
  tab = resume(bijous_reign())
  expect tab.texts(css(".choice b")) == ["22", "40", "43", "28", "61", "76", "88", "88"]
  expect tab.texts(css(".choice h2"))[6..] == ["Bijou II", "Marzipan II"]
  expect tab.texts(css(".choice small"))[6..]
    == ["91 points, less 3 for age", "88 points, no deductions"]
  expect draws(tab, ".choice:nth-child(7) .flesh", bijou) and tab.is_disabled("Choose a dog")
}

test "a close-bred dog loses 6, and her daughter doesn't" {
  tab = resume(close_bred_reign(7))
  expect tab.texts(css(".choice b")) == ["7", "28", "49", "49", "79", "58", "76", "70"]
  expect tab.texts(css(".choice h2"))[3..5] == ["Clotilde", "Beatrix II"]
  expect tab.texts(css(".choice small"))[3..5]
    == ["67 points, less 12 for age and 6 for close breeding", "88 points, less 9 for age"]
}

test "the entry can be changed until its portrait is commissioned" {
  tab = resume(bijous_reign())
  for label in ["Marzipan II", "Enter Marzipan II", "Enter another dog"] {
    tab.press_in(label, "enter")
  }

  expect tab.is_focused(css("h1", text: "Which dog shall you enter?"))
  for label in ["Bijou II", "Enter Bijou II"] { tab.press_in(label, "enter") }
  expect tab.is_focused(css("h1", text: "Who shall paint Bijou II?"))
  expect draws(tab, ".heir", bijou) and tab.texts(css(".heir b")) == ["88"]
  expect tab.texts(css(".known"))[1] == "Known at Barkendam"

  for label in ["Anthony van Tyke", "Commission Van Tyke"] { tab.press_in(label, "enter") }
  for _ in 0..2 {
    expect tab.is_focused(css("h1", text: "Van Tyke unveils the portrait"))
    expect draws(tab, ".canvas", looks_of([15, 7, 3, 15, 13, 8])) and draws(tab, ".sitter", bijou)
    expect not tab.is_visible("Enter another dog")
    tab.reload()
  }

  tab.type("Ears", "-5")
  expect draws(tab, ".canvas", looks_of([10, 7, 3, 15, 13, 8]))
}

test "a dog that's picked outlasts a look at the notebook, but not a reload" {
  tab = resume(bijous_reign())
  for label in ["Bijou II", "Enter Bijou II", "Notebook", "Kennel"] { tab.click(label) }
  expect tab.texts(css("h1")) == ["Who shall paint Bijou II?"]
  tab.reload()
  expect tab.texts(css("h1")) == ["Which dog shall you enter?"]
  expect tab.count(css(".chosen")) == 0 and tab.is_disabled("Choose a dog")
  expect tab.texts(css(".heir strong, .heir small")) == ["Marzipan II", "Your heir: 88 points"]
}

test "the forecast is of the entry, and the fashion of 1666 lasts" {
  var chronicle = bijous_reign()
  chronicle.notes[:van_tyke] = honest.with_shift(:muzzle, -2)
  tab = resume(chronicle)
  for label in ["Bijou II", "Enter Bijou II"] { tab.click(label) }
  expect draws(tab, ".choice .frame-van_tyke", looks_of([10, 5, 3, 11, 10, 8]))

  fashion = tab.attribute(css(".fashion svg"), "aria-label")
  in_1666 = resume(first_moves(chronicle, 30))
  expect in_1666.attribute(css(".fashion svg"), "aria-label") == fashion
}

test "two portraits of one dog by one painter are told apart by their years" {
  tab = resume_after(bijous_reign(), [:enter(0, :cagnoleschi)])
  tab.click("Meringue by Cagnoleschi, 1660")
  expect tab.is_visible("Meringue by Cagnoleschi, 1667")
    and tab.is_visible("Bijou II by Cagnoleschi")
}
