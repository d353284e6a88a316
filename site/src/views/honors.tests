import test_tabs { css }
import ../playing { at_wagers, bijous_reign, bijous_wagers, judged, resume, trifles_wagers }
import ../rules/houses { Court }

with test_tabs

test "a fine dog's keeper who wagered badly is shown the sum, and told so" {
  tab = resume(judged(trifles_wagers(), Court.all))
  expect tab.texts(css(".reckoning dd")) == ["91", "0", "−12", "+2", "−12", "+6", "75"]
  expect tab.texts(css(".reckoning dt"))[..4] == [
    "Trifle II's show points",
    "Schnauzburg's stake of 6, tied",
    "Barkendam's stake of 6, lost twice over",
    "Perragon's stake of 2, won",
  ]
  expect tab.texts(css(".total, .reception, .verdict h2")) == [
    "75 honors",
    "The Queen admires the dog, and thinks that the judges were bribed. Such a dog, she says, deserved a keeper who wagered better.",
    "You are made Under-Keeper of the Bowls",
  ]
}

test "only the wagers that were taken are in the sum" {
  tab = resume(judged(trifles_wagers(), [:cucciola, :perragon]))
  expect tab.texts(css(".reckoning dd")) == ["91", "+2", "+6", "99"]
  expect tab.has_text(css(".reception"), "Your winnings please her")
}

test "a tie wins and loses nothing" {
  tab = resume(judged(trifles_wagers(), [:schnauzburg]))
  expect tab.texts(css(".reckoning dd")) == ["91", "0", "91"]
  expect tab.has_text(css(".reception"), "Your wagers came to nothing")
}

test "with no wagers, the honors are the show points" {
  tab = resume(judged(bijous_wagers(), []))
  expect tab.texts(css(".reckoning dt")) == ["Bijou II's show points", "No wagers taken", "Honors"]
  expect tab.texts(css(".total, .reception, .verdict h2")) == [
    "88 honors",
    "The Queen carries the dog herself, the whole length of the nave. She notes that you kept your purse shut.",
    "You are made Keeper in Ordinary",
  ]
}

test "a sum that falls below 0 says why the honors don't" {
  tab = resume(judged(at_wagers(bijous_reign(), 0, :van_tyke), Court.all))
  expect tab.texts(css(".reckoning dd")) == ["22", "−12", "−12", "−12", "−12", "−12", "0"]
  expect tab.texts(css(".sum dt")) == ["Honors, never below 0"]
  expect tab.has_text(css(".reception"), "on a cushion. Then she hears what you lost")
}

expect on_the_dog(94, true).contains("weeps") and on_the_dog(94, false).contains("admires")
expect on_the_dog(70, true).contains("unbeaten") and on_the_dog(70, false).contains("carriage")
expect on_the_wagers(2, false).contains("wagered better than you bred")
