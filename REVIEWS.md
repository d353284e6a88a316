# Reviews

## 2027-01-09, a second review, of d4fa12d

Two bugs, both in the controls: one by touch, and one in high contrast. None was found in the
spec's four rules, the contest or the saves. The code is the same as at the first review, below, so
its two bugs are still open.

### Bugs

1. **On a phone, scrolling past the sliders can overwrite a painter's marks.**
   - Input: with touch, at 390 by 664, begin reign 7 and commission Van Tyke. Mark the ears 5
     shorter, the eyes 4 smaller and the brow 3 flatter, which explains the portrait. At the top of
     the page, put a finger on the ears' track, four fifths of the way along, and swipe straight up.
   - Right: the page scrolls, and the marks stay. The keeper never slid anything, and on this screen
     has to scroll to reach five of the six sliders, which take up half the width.
   - Seen: the page scrolls, and the ears become "4 longer". That's saved at once and outlasts a
     reload, and there's no *Put back*. The slider's reading changes, but the line that says a
     feature is now unexplained is out of sight. A swipe from the middle of the eyes' track erased
     that mark.
   - This was Chromium's emulated touch, where a bare slider does the same. Try it on a real phone.
2. **In high contrast, the sliders and a chosen card's name are invisible.**
   - Input: turn on forced colors, light or dark, as Windows' contrast themes do. Begin reign 7 and
     commission Van Tyke. Go on to Barkendam's suitor, and choose the first puppy.
   - Right: the sliders can be seen, since marking a painter is the heart of the game, and every
     card keeps its name.
   - Seen: under "Slide until the picture fits", there's blank space between each feature and its
     reading, with no track or thumb. The arrow keys still work. Rollo's name vanishes from his card
     once he's chosen, and so does a champion's once its wager is taken.

### For the owner to decide

- **Wrong marks are praised, and the kennel boy then says nothing.** README.md names this gap. In
  reign 7, commission Perrázquez, who only follows the fashion. Slide until the picture fits, as the
  page says to: ears 3 shorter, muzzle 2 longer, jaw 2 bolder, eyes 2 smaller, brow 1 flatter and
  figure 2 stouter. It says "Your marks explain this portrait", with no warning. Nutmeg then reads
  "46 corrected", and earns 52. Where a box should be ticked, sliders alone can fit 97% of first
  portraits, so a newcomer is likely to meet this.
- **Knowing a painter who hides underbites can make a court guess worse.** README.md says that a
  court can't learn that habit. Its guess at the heir was further off than the picture in 14% of
  such replies, against 2% for a painter who only shifts features, and almost never for a follower.
- **A slow second press skips the wagers for good.** *Go in to the judging* appears just where the
  entry's *Send it to the courts* was, and doesn't ask. A second press within half a second is
  dropped, but one after 0.6 seconds ends the reign with no wagers.
- **Small screens have two rough spots.** At 667 by 375, the dogs' heads and the sliders can't be
  seen together. At 320 wide, the welcome scrolls sideways by 7 pixels.

### What was tried, and held

- The courts, which the first review only read. In 2,000 reigns with random moves, a separate model
  agreed with the rules on all 70,000 esteems and replies, 14,000 pairings of the rivals, and 10,000
  champions, expectations and stakes. No move crashed, and no two puppies shared a birth name.

The rest was in Chromium, on the built page.

- A whole reign by keyboard alone, with second opinions, Escape and a held Enter. No press lost the
  focus.
- The kennel boy's hints, followed in 60 reigns from blank or random marks. They always led to a fit.
- Leaving the page and going back, with and without the browser's cache of it, and after another tab
  had played on. No mark or move was lost.
- Every scene and room at nine sizes from 320 to 1250 wide, upright and sideways. Quick double taps
  and clicks on *Commission*, *Send it to the courts*, *Look closer* and *Close*.
- Names such as `__proto__`, `{name}` and `$&`, names of very wide characters at 390 wide, undo in
  the name's field, and sorting "Your matches".

No other browser, real phone or screen reader was tried.

## 2027-01-09, of 09d5d2b

Two small bugs, both in names that are pasted in. None was found in the spec's four rules, the
contest or the saves.

### Bugs

1. **An invisible character counts as a name, and leaves a dog nameless for good.**
   - Input: in reign 4242, commission Van Tyke, accept Barkendam's Orlando and choose Celeste.
     Replace the name with a zero-width space (U+200B), and press the button.
   - Right: she stays Celeste. README.md says that a character is what a reader would count as one,
     and that a puppy keeps its name if nothing is left.
   - Seen: the button reads "Keep", the heir's card has no name, and the page asks "Who shall
     paint ?", also after a reload. U+00AD, U+200D, U+2800 and U+3164 are kept as names too.
   - Likewise, "Wolfgang Waggletooth" with a U+200B after it shows 20 characters, but is refused
     with "this one has 21".
2. **A name can turn the page's own sentences backward.**
   - Input: at the same litter, keep Celeste as U+202E (right-to-left override) and then "Button".
     Commission Houndbein.
   - Right: the name is refused, or the words round it read as usual. A name should change nothing
     but the name.
   - Seen: "You know .rettis yreve ot emas eht seod niebdnuoH rof …" and "hself eht ni ,nottuB".
     If such a dog is entered, the sentence that gives the wagers' terms is reversed too. Ordinary
     Hebrew and Arabic names read properly at the wagers and the Jubilee.

### For the owner to decide

README.md names each of these gaps, so they aren't counted as bugs.

- **"Roughly" nearly always flatters.** With true marks on a follower of fashion, the figure was too
  high for 43 of 47 suitors, by 3 to 15 points, and never too low. In reign 252640, commission
  Houndbein and tick the fashion's box: Rupert is "70 roughly", and earns 64. Nothing tells a player
  that the error runs one way, and champions' cards use the same figure.
- **A killed browser loses moves without a word.** Killed two seconds after "Keep Button", it came
  back at the litter of 1660.
- **One press of *Rub out* can lose a painter's marks.** It doesn't ask, and after a glance at the
  notebook there's no *Put back*.
- **A new edition ends every reign in progress.** The welcome says why, but the only way on replaces
  the save.

### What was tried, and held

All of it was in Chromium, on the served page.

- 25 random reigns, with half the puppies named, against sums worked out separately from what's on
  screen: points, kinship, deductions, stakes, places, honors, every match in both pedigrees, and
  the same Jubilee after a reload.
- 20 more with true marks, measuring the drawn dogs: each portrait against its painter's habits,
  "corrected" and "at best" against the dog that came, and each puppy against its real parents.
- Names with emoji, flags, piled accents, Devanagari, quotes, a NUL and half a surrogate pair, and
  Enter while an input method is composing.
- Double clicks on the way to a suitor and to the wagers, at three window sizes. 4,000 changes of
  mind on a wager. *Rub out* and *Put back*. Naming in a short window and on a phone's width.
- Two tabs at one litter, a frozen tab, and resigning while another tab marks. A tab left open from
  before there was naming says that it can't save, and leaves the newer save alone.
- Storage that refuses to save, saves that are cut short or misshapen, and reign numbers at and past
  their limits.

The courts' esteem and memories were read, but not worked out separately. No other browser, real
phone or screen reader was tried.
