# Reviews

## 2027-01-09, of e3390be

Below, " / " is a line break and "⇥" a tab. Everything was seen in the built page, in Chromium.

### Bugs, worst first

**1. A word that's spelled like a name above it is never wanted.** Many Samoan names are also words.

- Input: the lists `Lesson 1 / le = the / Names: Manu / Lesson 2 / manu = bird`, with one example wanted of each word.
  Paste "Le.", and accept it for Lesson 2. Adding `sina = white` to the end of the sample's lists shows it too.
- Right answer: Words wanted lists *manu* as needing an example, and a sentence with it earns points. SPEC.md asks for
  the words that still need examples. README.md says that every word is tallied, and that a spelling with two meanings
  counts from its first lesson, not that it stops counting.
- What it did: Words wanted has only *le*, says "Needs examples 0", and turns off **Copy for volunteers**. *manu* earns
  no points, and in "Le manu." its meaning is given as "name". The only warning is "“manu” is listed twice. It counts
  from Lesson 1." Within one lesson it depends on the order of the lines: with `Names: Moana` below `moana = ocean` the
  word is wanted, and with it above, it isn't.

**2. A correction elsewhere in a sentence drops a confirmed spelling, and the sentence is then offered too early.**

- Input: in the sample, open "ʻO loʻu tama lenei." (This is my father.), select *tama*, and say **Yes, here** to *tamā*.
  It's ready from Lesson 3. Correct it to "ʻO loʻu tama lenei, Sina.", or to "ʻO loʻu tama.", and accept it.
- Right answer: it's still ready from Lesson 3, or else she's told that her confirmation has gone. README.md says that a
  correction drops the confirmations "whose words have changed or moved", and *tama* has done neither.
- What it did: with no message, it read *tama* as "boy" again, and accepted the sentence for Lesson 2, before *tamā* is
  taught. Correcting it to "ʻO loʻu tama lenei!" keeps the confirmation.

### For the owner to decide

**Should these lines be flagged?** Each loses a set phrase, and holds nothing up. With *le*, *fale* and *maʻi* in
Lesson 1 and one of these in Lesson 2, "Le fale maʻi." is offered for Lesson 1.

| Line | What Lesson 2 teaches |
|-|-|
| `Lesson 2⇥fale maʻi⇥hospital`, from a sheet that names each lesson on its first row | nothing from that row, which becomes the title |
| `o⇥fale maʻi = hospital`, with a word processor's hollow bullet | *o* |
| `Phrase: fale maʻi = hospital`, or `Upu fou: …`, though `Phrases: …` is flagged | *Phrase*, or *Upu fou* |
| `fale maʻi n. = hospital`, or with `[n.]` | a set phrase of three words |
| `sami - sea, fale maʻi - hospital`, or `sami⇥sea⇥fale maʻi⇥hospital` | *sami* |

So do `faʻafetai (tele) lava = thank you very much`, which teaches only *faʻafetai*, and `manuia le aso/pō = good
day/night`, which teaches *manuia le aso* and *pō*. They get "listed twice" at most. The bullets "●" and "–" do no harm
to placing, but stay in the entry, so Words wanted asks for "● fale maʻi".

**These limits are in README.md, and most were settled in earlier tickets.** Each can still hurt.

- The words under `Mataupu Lua` or `Part 3 = Food` join the lesson above, and their sentences are offered there.
- `sami (sea) fale maʻi (hospital)` and `leai, faʻafetai = no thanks` lose their set phrases.
- "' Ai." is offered with *ai*, before *ʻai*. With `sau = come` in Lesson 1 and `sau = dew` in Lesson 2, any "sau" is
  offered for Lesson 1.
- A set can be printed while a line is flagged. With `sami = sea, fale maʻi = hospital` in Lesson 2, Lesson 1 still
  printed "Le fale maʻi.". The notice is on the screen only.
- If two volunteers send the same Samoan and English, the second is left out, so only the first is credited.
- Two tabs that pinned different sentences in the same millisecond lost one pin in 10 tries of 10, with no message. One
  person can hardly do that.

### What else was tried, with no bug found

- **Moves:** lessons with room, full, overfull and too early; pins; confirmed spellings; Undo, Redo and a reload. Also
  the keyboard, a held Enter, a double click, a double tap over another button, a phone's screen, printing with the
  dialog open, and a second tab that pins or takes out the partner meanwhile.
- **The proved rules, on the page:** 450 random steps of accepting, swapping, pinning, taking out, moving and trading,
  against a separate model. Sets, points, gains, order and refusals all agreed.
- **The warning by Swap** is in view with the button, with 30 lessons at 1280 by 800.
- **Saved work:** backups that are cut short, empty or inconsistent are refused. Undo brings back a replaced course. Work
  lasts through a killed browser, and the page says so when storage is full.
- **Size:** with 30 full lessons, 1,200 words and 2,000 waiting, a swap took 0.2 s, a trade 0.45 s, and adding 3,000 more
  sentences 0.8 s.
