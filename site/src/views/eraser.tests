import test_tabs { BrowserTab, css, open_tab, wait }
import ../playing { arrival_with_marks, ears_5_longer, reign_7_after, resume }
import ../saves { miss_save, save_of, saved_marks }

with test_tabs

test "marks that are rubbed out can be put back, until a slider moves" {
  tab = reign_7_after([:commission(:van_tyke)])
  tab.type("Ears", "-5")
  tab.click("Never paints an underbite")
  tab.press_in("Rub out", "enter")
  expect tab.value("Ears") == "0" and not tab.is_checked("Never paints an underbite")
  expect tab.is_visible("Put back") and tab.is_focused("Put back")

  tab.press("enter")
  expect tab.is_focused("Rub out") and not tab.is_visible("Put back")
  for _ in 0..2 {
    expect tab.value("Ears") == "-5" and tab.is_checked("Never paints an underbite")
    tab.reload()
  }

  tab.click("Rub out")
  tab.type("Eyes", "1")
  expect not tab.is_visible("Put back")
  tab.type("Eyes", "0")
  expect tab.is_disabled("Rub out")
}

// What may happen between "Rub out" and "Put back".
type Interlude =
  | nothing
  | ask_for_hints
  | see_same_painter
  | press_own_room
  | other_tab_marks_le_bark
  | slide_and_slide_back
  | tick_and_untick
  | other_tab_marks_and_rubs_out
  | see_other_painter
  | visit_notebook
  | visit_pedigrees
  | reload

fn Interlude.keeps_offer(self) -> Bool {
  self is :nothing | :ask_for_hints | :see_same_painter | :press_own_room | :other_tab_marks_le_bark
}

fn go_through(tab: BrowserTab, interlude: Interlude) {
  match interlude {
    :nothing => {}
    :ask_for_hints => tab.click("Ask the kennel boy")
    :see_same_painter => tab.click("Meringue by Van Tyke")
    :press_own_room => tab.click("Kennel")
    :other_tab_marks_le_bark => {
      other = open_tab("/")
      other.click("Dumpling by Le Bark")
      other.type("Ears", "2")
    }
    :slide_and_slide_back => for steps in ["3", "0"] { tab.type("Brow", steps) }
    :tick_and_untick => for _ in 0..2 { tab.click("Never paints an underbite") }
    :other_tab_marks_and_rubs_out => {
      other = open_tab("/")
      other.type("Ears", "2")
      other.click("Rub out")
    }
    :see_other_painter => {
      tab.click("Dumpling by Le Bark")
      expect not tab.is_visible("Put back")
      tab.click("Dumpling by Van Tyke")
    }
    :visit_notebook => for room in ["Notebook", "Kennel"] { tab.click(room) }
    :visit_pedigrees => for room in ["Pedigrees", "Kennel"] { tab.click(room) }
    :reload => tab.reload()
  }
}

test "any marks can be put back exactly, until they change or their page is left" (
  marks: Habits,
  interlude: Interlude,
) {
  set_time_limit(120s)
  if marks == honest { return }
  tab = resume(arrival_with_marks(marks))
  tab.click("Rub out")
  expect saved_marks(tab, :van_tyke) == honest and tab.is_visible("Put back")
  go_through(tab, interlude)
  if interlude.keeps_offer() {
    tab.click("Put back")
    expect saved_marks(tab, :van_tyke) == marks and not tab.is_disabled("Rub out")
  } else {
    expect saved_marks(tab, :van_tyke) == honest and tab.is_disabled("Rub out")
  }

  expect not tab.is_visible("Put back")
}

test "a slider keeps the focus when it ends the offer" {
  tab = resume(arrival_with_marks(ears_5_longer))
  for label in ["Rub out", "Put back", "Rub out"] { tab.press_in(label, "enter") }
  tab.type("Eyes", "1")
  expect tab.is_focused("Eyes") and tab.is_visible("Rub out")
}

test "a double click rubs out once, or puts back once" {
  tab = resume(arrival_with_marks(ears_5_longer))
  tab.double_click("Rub out")
  expect saved_marks(tab, :van_tyke) == honest
  wait(1s)
  tab.double_click("Put back")
  expect saved_marks(tab, :van_tyke) == ears_5_longer
}

test "the notebook puts marks back too, until another painter is chosen" {
  tab = resume(arrival_with_marks(ears_5_longer))
  tab.click("Notebook")
  tab.click("Van Tyke (2)")
  tab.click("Rub out")
  tab.click("Put back")
  expect saved_marks(tab, :van_tyke) == ears_5_longer and tab.is_focused("Rub out")
  for label in ["Rub out", "Le Bark (1)", "Van Tyke (2)"] { tab.click(label) }
  expect tab.is_disabled("Rub out")
}

test "a tab that has missed a save neither rubs out nor puts back over the newer marks" {
  newer = each(honest, honest.with_shift(:eyes, 4))
  is_putting_back = newer != honest and each(false, true)
  tab = resume(arrival_with_marks(ears_5_longer))
  if is_putting_back { tab.click("Rub out") }
  miss_save(tab, save_of(arrival_with_marks(newer)))
  tab.click(if is_putting_back { "Put back" } else { "Rub out" })
  expect saved_marks(tab, :van_tyke) == newer and tab.is_visible("Rub out")
}
