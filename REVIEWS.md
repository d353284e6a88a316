# Reviews

## 2027-01-09, of 09d5d2b

Two small bugs, both in names that are pasted in. None was found in the spec's four rules, the
contest or the saves.

### Bugs

1. **An invisible character counts as a name, and leaves a dog nameless for good.**
   - Input: in reign 4242, commission Van Tyke, accept Barkendam's Orlando and choose Celeste.
     Replace the name with a zero-width space (U+200B), and press the button.
   - Right: she stays Celeste. README.md says that a character is what a reader would count as one,
     and that a puppy keeps its name if nothing is left.
   - Seen: the button reads "Keep", the heir's card has no name, and the page asks "Who shall
     paint ?", also after a reload. U+00AD, U+200D, U+2800 and U+3164 are kept as names too.
   - Likewise, "Wolfgang Waggletooth" with a U+200B after it shows 20 characters, but is refused
     with "this one has 21".
2. **A name can turn the page's own sentences backward.**
   - Input: at the same litter, keep Celeste as U+202E (right-to-left override) and then "Button".
     Commission Houndbein.
   - Right: the name is refused, or the words round it read as usual. A name should change nothing
     but the name.
   - Seen: "You know .rettis yreve ot emas eht seod niebdnuoH rof …" and "hself eht ni ,nottuB".
     If such a dog is entered, the sentence that gives the wagers' terms is reversed too. Ordinary
     Hebrew and Arabic names read properly at the wagers and the Jubilee.

### For the owner to decide

README.md names each of these gaps, so they aren't counted as bugs.

- **"Roughly" nearly always flatters.** With true marks on a follower of fashion, the figure was too
  high for 43 of 47 suitors, by 3 to 15 points, and never too low. In reign 252640, commission
  Houndbein and tick the fashion's box: Rupert is "70 roughly", and earns 64. Nothing tells a player
  that the error runs one way, and champions' cards use the same figure.
- **A killed browser loses moves without a word.** Killed two seconds after "Keep Button", it came
  back at the litter of 1660.
- **One press of *Rub out* can lose a painter's marks.** It doesn't ask, and after a glance at the
  notebook there's no *Put back*.
- **A new edition ends every reign in progress.** The welcome says why, but the only way on replaces
  the save.

### What was tried, and held

All of it was in Chromium, on the served page.

- 25 random reigns, with half the puppies named, against sums worked out separately from what's on
  screen: points, kinship, deductions, stakes, places, honors, every match in both pedigrees, and
  the same Jubilee after a reload.
- 20 more with true marks, measuring the drawn dogs: each portrait against its painter's habits,
  "corrected" and "at best" against the dog that came, and each puppy against its real parents.
- Names with emoji, flags, piled accents, Devanagari, quotes, a NUL and half a surrogate pair, and
  Enter while an input method is composing.
- Double clicks on the way to a suitor and to the wagers, at three window sizes. 4,000 changes of
  mind on a wager. *Rub out* and *Put back*. Naming in a short window and on a phone's width.
- Two tabs at one litter, a frozen tab, and resigning while another tab marks. A tab left open from
  before there was naming says that it can't save, and leaves the newer save alone.
- Storage that refuses to save, saves that are cut short or misshapen, and reign numbers at and past
  their limits.

The courts' esteem and memories were read, but not worked out separately. No other browser, real
phone or screen reader was tried.
