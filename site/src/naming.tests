// Naming a puppy at its litter. named_dogs.tests has how the page shows it afterward.
import test_tabs { BrowserTab, css, open_tab }
import ./playing { begin_reign, reign_7_after }
import ./saves { saved_text }

with test_tabs

// The litter is Figaro, Celeste, Baldwin and Dulcie.
fn orlandos_litter() -> BrowserTab {
  tab = begin_reign(4242)
  for label in [
    "Anthony van Tyke",
    "Commission Van Tyke",
    "Send it to the courts",
    "Orlando",
    "Send for Orlando",
    "On to the puppies",
  ] {
    tab.click(label)
  }

  tab
}

fn heir(tab: BrowserTab) -> List<Text> { tab.texts(css(".heir strong, .heir small")) }

test "a puppy that's named goes by that name, after a reload and in another tab too" {
  tab = orlandos_litter()
  other = open_tab("/")
  expect tab.texts(css(".choice h2")) == ["Figaro", "Celeste", "Baldwin", "Dulcie"]
  expect not tab.is_visible("Name")
  tab.click("Celeste")
  expect tab.value("Name") == "Celeste"
  tab.type("Name", "Button")
  tab.click("Keep Button")
  expect heir(tab) == ["Button", "Your heir: 46 points"] and tab.is_visible("1661")
  expect tab.texts(css("h1")) == ["Who shall paint Button?"] and not tab.is_visible("Name")

  for label in ["Anthony van Tyke", "Commission Van Tyke", "Send it to the courts"] {
    tab.click(label)
  }

  shown = tab.screen()
  tab.reload()
  for it in [tab, other, open_tab("/")] {
    expect it.texts(css("h1, .choice h2"))
      == ["5 suitors for Button", "Custard", "Lysander", "Rollo", "Ferdinand", "Anselm"]
    expect it.screen() == shown and not shown.contains("Celeste")
  }
}

test "choosing another puppy puts its name in the field, and a blank field leaves it that name" {
  tab = orlandos_litter()
  tab.click("Celeste")
  tab.type("Name", "Button")
  tab.click("Dulcie")
  expect tab.value("Name") == "Dulcie" and tab.is_visible("Keep Dulcie")
  tab.type("Name", each("Dulcie", "", "   "))
  tab.click("Keep Dulcie")
  expect heir(tab) == ["Dulcie", "Your heir: 55 points"]
  tab.click("Pedigrees")
  expect tab.texts(css(".union p")) == ["had Figaro, Celeste, Baldwin and Dulcie"]

  // It's saved as it was before puppies could be named.
  expect saved_text(tab) is some(text) and text.contains(`"see_litter",{"keep":3}]`)
}

test "what's typed outlasts a second press on the puppy and a look elsewhere, but isn't saved" {
  tab = orlandos_litter()
  before = saved_text(tab)
  tab.click("Celeste")
  tab.type("Name", "Button")
  for label in ["Celeste", "Pedigrees"] { tab.click(label) }
  expect tab.texts(css(".union p")) == ["had Figaro, Celeste, Baldwin and Dulcie"]
  tab.click("Kennel")
  expect tab.value("Name") == "Button" and saved_text(tab) == before
}

test "a name that's too long keeps no puppy, and stays to be mended" {
  tab = orlandos_litter()
  tab.resize(each(390, 1280), 800)
  before = saved_text(tab)
  trouble = "A name may have 20 characters at most, and this one has 21."
  tab.click("Figaro")
  tab.type("Name", "Wolfgang Wagglebottom")
  tab.press("enter")
  expect tab.is_visible(trouble) and tab.attribute("Name", "aria-invalid") == "true"
  expect tab.is_disabled("Keep Wolfgang Wagglebottom")
  expect tab.is_visible("1660") and saved_text(tab) == before
  expect tab.value("Name") == "Wolfgang Wagglebottom"

  tab.type("Name", "  Wolfgang   Waggletooth  ")
  expect not tab.is_visible(trouble)
  tab.click("Keep Wolfgang Waggletooth")
  expect heir(tab) == ["Wolfgang Waggletooth", "Your heir: 58 points"]
  expect saved_text(tab) is some(text) and text.contains(`[0,"Wolfgang Waggletooth"]`)
}

test "capitals, accents and punctuation are shown as they were typed" {
  name = each(`<b>Zoë</b> d'Or "I"`, "cELESTE", `a\b &amp; {c}`, "Zoe\u{308} 🐶")
  tab = orlandos_litter()
  tab.click("Celeste")
  tab.type("Name", name)
  tab.click("Keep {name}")
  for _ in 0..2 {
    expect heir(tab)[0] == name and tab.texts(css("h1")) == ["Who shall paint {name}?"]
    tab.reload()
  }
}

fn celeste_named(pasted: Str) -> BrowserTab {
  tab = orlandos_litter()
  tab.click("Celeste")
  tab.type("Name", "")
  tab.paste("Name", pasted)
  tab
}

test "a puppy keeps its name if nothing that's pasted can be seen" {
  tab = celeste_named(
    each("\u{200b}", "\u{ad}", "\u{200d}", "\u{2800}", "\u{3164}", "\u{200b} \u{200b}")
  )
  expect tab.texts(css(".onward button")) == ["Keep Celeste"]
  tab.click("Keep Celeste")
  expect tab.texts(css("h1")) == ["Who shall paint Celeste?"]
}

test "hidden characters are dropped from a name, and those that join or shape it stay" {
  (service_dog, persian) =
    ("\u{1f415}\u{200d}\u{1f9ba}", "\u{646}\u{6cc}\u{645}\u{200c}\u{631}\u{62e}")
  (pasted, name) = each(
    ("\u{202e}Button", "Button"),
    ("Wolfgang Waggletooth\u{200b}", "Wolfgang Waggletooth"),
    ("Zoë", "Zoë"),
    ("שלום", "שלום"),
    (service_dog, service_dog),
    (persian, persian),
  )
  tab = celeste_named(pasted)
  expect tab.texts(css(".onward button")) == ["Keep {name}"]
  for label in ["Keep {name}", "Hans Houndbein", "Commission Houndbein"] { tab.click(label) }
  expect tab.texts(css(".sitter figcaption")) == ["{name}, in the flesh"]
  expect saved_text(tab) is some(text) and text.contains("[1,\"{name}\"]")
}

table Keys     | text: Str {
  space        | " "
  hard_space   | "\u{a0}"
  word         | "Wagsalot"
  present_name | "Rollo"
  accent       | "\u{308}"
  emoji        | "🐶"
  markup       | "<\"&"
  joiner       | "\u{200d}"
  override     | "\u{202e}"
}

test "whatever is typed, the puppy is kept under the name on the button or not at all" (
  keys: [Keys?; 8],
  puppy: u8,
) {
  set_time_limit(120s)
  tab = reign_7_after([:commission(:van_tyke), :send_portrait, :accept(:barkendam), :see_litter])
  tab.click(css(".choice:nth-child({puppy % 4 + 1}) .choose"))
  typed = keys.filter_map(it => it?.text).join("")
  tab.type("Name", typed)
  button = css(".onward button")
  (label, is_refused) = (tab.texts(button)[0], tab.is_disabled(button))
  tab.press_in("Name", "enter")
  tab.reload()
  if is_refused {
    expect typed.char_count() > 20 and tab.texts(css("h1")) == ["The litter of 1660"]
  } else {
    expect tab.is_visible("1661") and "Keep {heir(tab)[0]}" == label
  }
}

test "a puppy can be named by keyboard alone" {
  tab = orlandos_litter()
  tab.resize(360, each(600, 740, 820))
  for key in ["tab", "tab", "space", "tab", "tab"] {
    tab.press(key)
    expect not tab.bounding_box(css(":focus")).overlaps(tab.bounding_box(css(".onward")))
  }

  tab.press("tab")
  expect tab.is_focused("Name")
  for key in ["R", "e", "x"] + each(["enter"], ["tab", "enter"]) { tab.press(key) }
  expect heir(tab) == ["Rex", "Your heir: 46 points"] and tab.is_focused(css("h1"))
}

test "of two tabs that are naming puppies, only the first to keep one does" {
  first = orlandos_litter()
  second = open_tab("/")
  for (tab, puppy, name) in [
    (first, "Celeste", "Button"),
    (second, each("Celeste", "Dulcie"), "Rex"),
  ] {
    tab.click(puppy)
    tab.type("Name", name)
  }

  first.click("Keep Button")
  expect heir(second) == ["Button", "Your heir: 46 points"] and not second.is_visible("Name")
}
