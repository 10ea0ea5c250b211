# Reviews

## 2027-01-09, of e3390be

Below, " / " is a line break and "⇥" a tab. Everything was seen in the built page, in Chromium.

### Bugs, worst first

**1. A word that's spelled like a name above it is never wanted.** Many Samoan names are also words.

- Input: the lists `Lesson 1 / le = the / Names: Manu / Lesson 2 / manu = bird`, with one example wanted of each word.
  Paste "Le.", and accept it for Lesson 2. Adding `sina = white` to the end of the sample's lists shows it too.
- Right answer: Words wanted lists *manu* as needing an example, and a sentence with it earns points. SPEC.md asks for
  the words that still need examples. README.md says that every word is tallied, and that a spelling with two meanings
  counts from its first lesson, not that it stops counting.
- What it did: Words wanted has only *le*, says "Needs examples 0", and turns off **Copy for volunteers**. *manu* earns
  no points, and in "Le manu." its meaning is given as "name". The only warning is "“manu” is listed twice. It counts
  from Lesson 1." Within one lesson it depends on the order of the lines: with `Names: Moana` below `moana = ocean` the
  word is wanted, and with it above, it isn't.

**2. A correction elsewhere in a sentence drops a confirmed spelling, and the sentence is then offered too early.**

- Input: in the sample, open "ʻO loʻu tama lenei." (This is my father.), select *tama*, and say **Yes, here** to *tamā*.
  It's ready from Lesson 3. Correct it to "ʻO loʻu tama lenei, Sina.", or to "ʻO loʻu tama.", and accept it.
- Right answer: it's still ready from Lesson 3, or else she's told that her confirmation has gone. README.md says that a
  correction drops the confirmations "whose words have changed or moved", and *tama* has done neither.
- What it did: with no message, it read *tama* as "boy" again, and accepted the sentence for Lesson 2, before *tamā* is
  taught. Correcting it to "ʻO loʻu tama lenei!" keeps the confirmation.

### For the owner to decide

**Should these lines be flagged?** Each loses a set phrase, and holds nothing up. With *le*, *fale* and *maʻi* in
Lesson 1 and one of these in Lesson 2, "Le fale maʻi." is offered for Lesson 1.

| Line | What Lesson 2 teaches |
|-|-|
| `Lesson 2⇥fale maʻi⇥hospital`, from a sheet that names each lesson on its first row | nothing from that row, which becomes the title |
| `o⇥fale maʻi = hospital`, with a word processor's hollow bullet | *o* |
| `Phrase: fale maʻi = hospital`, or `Upu fou: …`, though `Phrases: …` is flagged | *Phrase*, or *Upu fou* |
| `fale maʻi n. = hospital`, or with `[n.]` | a set phrase of three words |
| `sami - sea, fale maʻi - hospital`, or `sami⇥sea⇥fale maʻi⇥hospital` | *sami* |

So do `faʻafetai (tele) lava = thank you very much`, which teaches only *faʻafetai*, and `manuia le aso/pō = good
day/night`, which teaches *manuia le aso* and *pō*. They get "listed twice" at most. The bullets "●" and "–" do no harm
to placing, but stay in the entry, so Words wanted asks for "● fale maʻi".

**These limits are in README.md, and most were settled in earlier tickets.** Each can still hurt.

- The words under `Mataupu Lua` or `Part 3 = Food` join the lesson above, and their sentences are offered there.
- `sami (sea) fale maʻi (hospital)` and `leai, faʻafetai = no thanks` lose their set phrases.
- "' Ai." is offered with *ai*, before *ʻai*. With `sau = come` in Lesson 1 and `sau = dew` in Lesson 2, any "sau" is
  offered for Lesson 1.
- A set can be printed while a line is flagged. With `sami = sea, fale maʻi = hospital` in Lesson 2, Lesson 1 still
  printed "Le fale maʻi.". The notice is on the screen only.
- If two volunteers send the same Samoan and English, the second is left out, so only the first is credited.
- Two tabs that pinned different sentences in the same millisecond lost one pin in 10 tries of 10, with no message. One
  person can hardly do that.

### What else was tried, with no bug found

- **Moves:** lessons with room, full, overfull and too early; pins; confirmed spellings; Undo, Redo and a reload. Also
  the keyboard, a held Enter, a double click, a double tap over another button, a phone's screen, printing with the
  dialog open, and a second tab that pins or takes out the partner meanwhile.
- **The proved rules, on the page:** 450 random steps of accepting, swapping, pinning, taking out, moving and trading,
  against a separate model. Sets, points, gains, order and refusals all agreed.
- **The warning by Swap** is in view with the button, with 30 lessons at 1280 by 800.
- **Saved work:** backups that are cut short, empty or inconsistent are refused. Undo brings back a replaced course. Work
  lasts through a killed browser, and the page says so when storage is full.
- **Size:** with 30 full lessons, 1,200 words and 2,000 waiting, a swap took 0.2 s, a trade 0.45 s, and adding 3,000 more
  sentences 0.8 s.

## 2027-01-09, a second review, of 6672c81

The code is the same as above, so bugs 1 and 2 stand, and the numbers go on from them. Everything was seen in the built
page, in Chromium.

### Bugs, worst first

**3. Pasted sentences that follow a soft line break are lost, with no warning.**

- Input: in **Add sentences**, paste three ordinary lines, and then these, where "↵" is a word processor's soft line
  break, U+2028 or U+000B: `Le fale. | The house. | Mele↵Le sami. | The sea. | Mele↵Le vai. | The water. | Mele`.
- Right answer: six sentences are added, or the dialog names the line that it can't read. They were one to a line where
  she copied them. The word lists flag the same characters, and the dialog names the other lines that it leaves out.
- What it did: it offered "Add 4 sentences", with no warning, and its preview showed only the three good lines. "Le fale."
  was credited to "Mele Le sami.". "The sea.", "Le vai." and "The water." weren't saved anywhere. The only signs were the
  count, and that the lines ran together in the field.

**4. A set phrase is too early for the lesson that teaches it, if a later lesson teaches a shorter phrase from it.**
Courses often teach a greeting whole, and its parts later.

- Input: add `ʻo ā = what are` to the end of the sample's lists. Or use the lists
  `Lesson 1 / ʻo ai lou igoa = what is your name / Lesson 2 / ʻo ai = who`, and paste "ʻO ai lou igoa?".
- Right answer: both sentences are ready from Lesson 1, which teaches those very phrases. SPEC.md asks for the earliest
  lesson able to support a sentence, and README.md says "If Lesson 1 has *ʻo ā mai ʻoe*, the greeting is ready there".
  With `ai = who` in place of `ʻo ai = who`, it is.
- What it did: "ʻO ā mai ʻoe, Pita?" left the set for Greetings, as no longer fitting, and was "Ready from Lesson 6".
  "ʻO ai lou igoa?" had Lesson 1 marked "too early". So Lesson 1 can never have an example of its own phrase, and she
  can't overrule that.
- The proof doesn't catch it, since its rule asks for every phrase that occurs, even wholly inside another. An owner who
  wants that should have README.md's example changed instead.

**More on bug 2.** It also happens when the number of words stays the same. "Sau, tama.", confirmed as *tamā* and
corrected to "Sau! Tama.", went from Lesson 2 to Lesson 1 with no message.

### For the owner to decide

- **Should a cell of several lines be able to swallow rows?** It follows the rule that was asked for, but nothing warns
  of it. With a ditto mark for the volunteer, `Le fale.⇥The house.⇥" / Le sami.⇥The sea.⇥"` adds one sentence, from
  "Le sami. The sea.". A quotation that opens in one row's English and closes two rows down makes three rows one sentence.
- **Should a fourth cell be dropped without a word?** With an empty column after the Samoan, `Le fale.⇥⇥The house.⇥Mele`
  has no English, is from "The house.", and loses Mele. README.md's "columns that are empty on every line are skipped"
  holds only for those before the Samoan. The preview shows it, but a volunteer's name can't be corrected afterwards.
- **Should she be told when "Yes, everywhere" lapses under an accepted sentence?** "Le aiga." (The family.) was confirmed
  everywhere as *ʻāiga*, accepted and pinned. Adding *aiga* to Lesson 1 left it in its set as an example of *aiga*, without
  its spelling note, and *ʻāiga* lost its only example. Only a line beside the word lists says that it has lapsed.
- **Should sets follow their lessons when those are renumbered?** After a new `Lesson 2: Numbers` pushed Home to
  Lesson 3, Home's pinned "Le fale." was under Numbers, with no message.
- **Should "Yes, and correct it" keep a quotation mark?** It made `Fai mai Sina, ‘Talofa, Pita!’` into
  `Fai mai Sina, Tālofa, Pita!’`, since it took the opening mark for a glottal stop.
- **Should a returned sentence show her correction?** "Le pussi.", corrected to "Le pusi." and returned, goes back as
  "Le pussi." with the note "The course doesn’t teach: pusi".
- **Should a "?" just before a letter be asked about?** A wrong encoding can leave one for a glottal stop, and "?Ai le
  talo." is offered with *ai*, before *ʻai*.

### What else was tried, with no bug found

- **Keys and double clicks:** shortcuts under the dialogs for help, adding, correcting, returning and replacing, and with
  Ctrl held. A held Enter on Accept and Delete, and a double click on each "Yes", Take out, Return it and Save, act once.
- **Adding a word from a sentence:** words that look like headings or labels, a numeral, and meanings that are empty or
  have "=", brackets or commas. Undo and Redo of typing in the lists.
- **Other screens:** bad numbers for a lesson's size, searches with and without marks, both downloads, the same backup
  opened twice, a PDF from dark mode, and a phone 320 wide.
- **Size:** `j` through 300 rows of mixed heights kept the open row in view. With 1,200 words, 600 set phrases and 5,000
  sentences, a swap took 0.4 s. A backup of 8,000, with 100 to a lesson, opened in 0.7 s, and a paste of one line of
  2,800 words in 1.8 s.
