# Ready for Which Lesson

Volunteers for a Samoan course send in more practice sentences than its lessons can hold. This page helps a fluent
reviewer choose among them. It shows each sentence with the earliest lesson that can support it, and puts first those
whose words learners rarely meet again. You come away with a set of sentences for each lesson, and a list of the words
that still need examples.

## Running it

    stet run        # serves the page at http://127.0.0.1:8080
    stet release    # writes the site to site/dist

The page has no server, and keeps your work in the browser. It opens on a sample course.

## An example

Choose **Start your own**, and then **Replace them**. Paste this under **Word lists**. Commas separate entries, and an
entry of several words is a *set phrase*.

```
Lesson 1: Greetings
tālofa = hello
ʻo ā mai ʻoe = how are you
Names: Sina
Lesson 2: At home
ʻo, le, fale
tamā = father
```

Choose **Add sentences**, paste these, and press **Add 4 sentences**. The English and the volunteer's name are optional.

```
ʻO ā mai ʻoe, Sina?
Tālofa, tamā!
ʻO le fale.
ʻO le tama. | It is the father. | Losa
```

The **Queue** then lists them in this order.

| Sentence | Earliest lesson | Worth |
|-|-|-|
| Tālofa, tamā! | Lesson 2 | 6 points |
| ʻO le fale. | Lesson 2 | 6 points |
| ʻO ā mai ʻoe, Sina? | Lesson 1 | 2 points |
| ʻO le tama. | 1 untaught | |

*Points* say how much the course needs a sentence. Each word wants two examples to begin with, so the first sentence
earns 2 for *tālofa* and 2 for *tamā*. It earns 2 more for bringing *tālofa* back in a later lesson.

Press **Accept** three times. The queue is ranked again each time, since the words that you've accepted are needed less.
The last sentence has *tama*, where the course teaches *tamā*, so the page asks which was meant. Press **Yes, and
correct it**, and accept that too. Under **Lesson sets**, **Download all** now gives you this.

```
Lesson 1: Greetings
1. ʻO ā mai ʻoe, Sina?

Lesson 2: At home
1. Tālofa, tamā!
2. ʻO le fale.
3. ʻO le tamā.
   It is the father.
```

Under **Words wanted**, **Copy for volunteers** gives you this.

```
Words still needing examples

Lesson 1: Greetings
ʻo ā mai ʻoe = how are you (1 more)
tālofa = hello (1 more)

Lesson 2: At home
fale (1 more)
```

You can also return a sentence with a note, which **Returned** keeps for its volunteer, or select a word to add it to a
lesson. Once the lessons fill, you can swap better sentences in. Under **Lesson sets**, you can move a sentence to a
lesson that suits its topic, or pin it where it is. **Course** saves and opens backups, and `?` lists the keys.

## What is proved, and what is only tested

A proof covers every input, for calls that finish without a panic. "The rules", below, defines the terms used here.

### Proved

**A sentence is never placed before all its words and set phrases have been taught.** It's placed by the words of its
own text, in order, and no word with a Samoan letter or a digit is skipped. Its earliest lesson and its untaught words
are exactly as the rules say, so a set phrase by itself is ready in its own lesson. No set has a sentence that's too
early, even after the word lists change.

**A lesson teaches the entries that are read from its own lines, and no others.** An entry that's listed twice, or as
both a name and a word, counts from the lesson that the rules give. The lines to mend are exactly those that are left
out, and nothing is accepted while there is one. A line that's only partly read isn't one of them.

**Words that differ by a long vowel mark or a glottal stop stay distinct, unless you say otherwise.** Two words have one
spelling exactly if they have the same letters and marks, apart from capitals, invisible characters and how a mark was
typed. Entries are spelled as sentences are. A mark that touches a word is never cut off as punctuation, and a ʻ or ¯ by
itself is never skipped. A spelling that's offered differs from what's written only by such marks or other accents, and
never runs past a full stop. These proofs cover the ways to type a mark that `Mark` lists in spelling.stet, and trust
Unicode to say which letters and marks are the same.

**A word is read as another exactly where you've confirmed it,** until that lapses or is withdrawn. A correction keeps
exactly the confirmations that the rules say, and the words to tell you about are exactly those that lose one and are
still there.

**The page never changes anyone's Samoan by itself.** Only your correction changes a sentence's Samoan or English, and
nothing changes the volunteer's original or name. The pieces that a sentence is drawn from add up to its text, byte for
byte. **Yes, and correct it** changes only the chosen words that are spelled another way, gives each its offered
spelling apart from capitals, and withdraws what you had confirmed about the chosen words. The whole course is replaced
only after you say yes, though that proof rests on Stet's experimental model of a page.

**Pasting the same list again adds nothing, unless one of its sentences has been deleted.** After a paste, the course
has the Samoan and English of every line that was read from it.

**The queue has every waiting sentence once, in the order that the rules give.** Each is offered the earliest lesson
that supports it and has room. Its points, the count of examples and the earliest lesson with a copy follow the rules,
and another example of a word never raises its points. Every word and set phrase is tallied, whatever names are listed,
and is wanted for just as long as some lesson would give points for it.

**A full lesson takes no more,** and a set has only the sentences that were accepted for it. A lesson with room takes
any sentence that it supports, unless a line is left out.

**A swap changes the need by exactly the gain shown.** It lists exactly the words and set phrases whose need would
change, each once and with its true change, and marks exactly those that would lose their last example. The swaps that
are offered are exactly those that the rules give. Each gains at least 1 and the need is never below 0, so following the
offers comes to an end.

**A swap or a move is made exactly when the rules allow it, and whole or not at all.** It changes nothing but where its
sentences stand, and never shifts a pinned one. A swap never changes how many places are taken, and after a move the
sets together have the same sentences as before. Only you pin a sentence, only an accepted one is pinned, and the pin
lasts until you unpin it or that acceptance ends.

### Only tested

- **The page itself is only tested:** that it passes the rules the right values, draws, copies, prints and downloads
  what they return, and saves the course. That includes its buttons, keys, dialogs and messages, the reason that it
  gives for refusing a move, and the sentence that it first chooses to swap out. The tests also try a phone's screen,
  double clicks, and each sort of change from a tab that has missed another's save.
- **Reading a line of the word lists is only tested,** as are the warnings, and adding a word from a sentence. The
  proofs go by the lines as they're read, so a heading or a set phrase that's misread without a flag can let a sentence
  in too early. Look over the lessons that are shown beside the lists, and see "Limits".
- **Undo, Redo, backups, the sample and starting over are only tested,** as is opening an older backup. Undo, Redo and a
  backup bring back a whole course as it was, with its acceptances and pins, even if a line was left out or a lesson had
  too many.
- **Some of the reading of text is only tested:** splitting a paste, which signs end a word or are full stops, and which
  words begin with a capital or can't be Samoan. So is that every look-alike is offered, and that **Yes, and correct
  it** keeps the capitals that were written. That *tāma* and *tamā* differ when their long marks are separate characters
  is tried on every word of three sounds. That no other loose accent is dropped is tried on every character up to
  U+FFFF.
- **Some orders are only tested:** that of sentences with equal points or gains, that of the words in a swap, and the
  order and text of the words wanted. So are the queue's filters.

Generated word lists, courses and sessions are compared with plain models, and a test runs the example above.

## The rules

### Points and the queue

- An *example* of a word or set phrase is a sentence in a lesson set that uses it. Names need no examples.
- Each word or set phrase earns a sentence a point for every example that it still needs. It earns 2 more if this would
  be the first time that it came back in a later lesson.
- Two sentences are *copies* if they're read as the same words, names and set phrases in the same order, with any
  confirmed spellings. English and volunteer make no difference, and nor do capitals and punctuation, unless they make a
  name or break up a set phrase.
- Copies in the sets are one example. Each takes a place, and one in a later lesson counts as meeting its words again. A
  waiting copy of a sentence in a set earns no points, and its row names the earliest lesson that has it.
- The queue begins with the sentences that no longer fit. Then come those that are ready, those offered a swap, those
  with no room, and those with untaught words. Each group is in order of points, or of gain for swaps.

### What counts as taught

- A sentence's earliest lesson is the first by which all its words and set phrases have been taught. A word is untaught
  if it has no entry of its own, and isn't part of a set phrase in that sentence.
- A set phrase teaches its words only inside that phrase. So *ʻo ā mai ʻoe* doesn't teach *mai* by itself. A phrase can
  run past a comma, but not a full stop.
- A set phrase that lies wholly inside a longer one needn't have been taught yet, and gets no example from that place.
  Phrases that only overlap both count.
- Names need teaching, on a `Names:` line. So do numerals, and fractions such as ½. A raised or circled number is taken
  for a footnote or a list mark, so *tama²* is read as *tama*.
- A spelling that's listed twice counts from the earlier lesson, even if its meanings differ. You can choose a later
  lesson for the sentence.
- A spelling that's listed both as a name and as a word or set phrase goes by its capital in the sentence, after any
  glottal stop. With a capital it's the name, which counts from the first lesson that lists either, and is no example.
  Otherwise it's the word, with the word's own lesson, meaning, points and need.
- An apostrophe that touches a word is a glottal stop, so *lo'u* is *loʻu*. The meaning under each word shows how it was
  read.
- A long mark that has come loose, as in *tama¯* from a PDF, stays in its word, which is then neither *tama* nor *tamā*
  until you say. So does any other loose accent, or the � that a wrong encoding leaves. A mark with spaces round it, as
  in *ʻ ai* or *tama ¯*, is an untaught word until the sentence is corrected.

### Confirmations and corrections

- You can confirm a spelling in one place, or everywhere if the course doesn't have that spelling. One that's confirmed
  everywhere lapses if the course adds it.
- If a word occurs as often after a correction as before, its confirmations stay with it, the first with the first, and
  so on. Capitals and punctuation make no difference to that.
- Otherwise they stay only where the word is in its old place, among as many words as before. If one is dropped and its
  word is still in the sentence, a message names the word.
- **Yes, and correct it** withdraws what you confirmed about the words that it's for, with no message, and keeps the
  rest.

### Lesson sets, swaps and moves

- Making lessons smaller removes nothing, so it can leave a lesson with too many. Such a lesson counts as full.
- An accepted sentence *no longer fits* if the word lists stop supporting it in its lesson. It leaves the set for the
  queue, and takes no part in a swap or a move. It keeps its place until you deal with it, since it goes back by itself
  once the lists support it. So a lesson can show "3 of 4" and be full, or be full with nothing to trade.
- No swap or move shifts a *pinned* sentence. A pin ends when its sentence is taken out, corrected, returned or accepted
  elsewhere. It lasts while the sentence no longer fits, though **Pin all** and **Unpin all** pass over such a sentence.
  Pins are saved, in backups too, and learners never see them.
- Each word or set phrase has a *need*. That's 1 if it lacks one example, 1+2 if it lacks two, and so on. It's 2 more if
  the course has a later lesson, but no later set uses it.
- A *swap* puts a waiting sentence in the place of one in a full lesson that supports it. The one that goes is waiting
  again, with its corrections and confirmed spellings. The swap's *gain* is how far it lowers the total need.
- A sentence that has no room is offered its best swap, if that gains 1 or more and it's no copy of a sentence in a set.
  Ties go to the earliest lesson, and then to the sentence that's listed last in that set.
- For any waiting sentence, you can choose a full lesson that supports it, and then a sentence to take out, whatever the
  gain. The best one there is chosen to begin with. Accept is off meanwhile, and the choice lapses if the sentence is
  then offered another lesson with room.
- **Swap**, or the key `s`, makes the swap that's shown. The sentence that would go is just above the button, with a
  warning that names any word or set phrase that would lose its last example.
- **Move** takes a sentence in a set to another lesson that supports it. If that lesson is full, you also choose a
  sentence in its set, and the two *trade* lessons, so long as each is supported where it would go. If a move can't be
  made, the page says why. Printing backs out of a move that's being chosen, so that the sets are printed.

### How the word lists are read

The page never rewrites the lists, and reads them afresh each time, so these rules apply to saved courses and backups
too. A *flagged* line is listed with its number among the warnings beside the lists, which show eight until you ask for
more. A spelling that's listed twice, or as both a name and a word, is only a warning. Any other flagged line is *left
out*.

**While a line is left out, no sentence can be accepted, swapped in or moved,** even to a later lesson, since that line
may have a set phrase. Queue and Lesson sets say how many lines need mending, and lead to the first. All else works as
usual, by the lines that could be read, so swaps are still offered, and an accepted sentence stays while it fits.

- A lesson runs from its heading to the next heading, unit or possible heading. Words outside a lesson are flagged.
- Lessons may come in any order, but a number heads only one. A later heading with the same number is flagged, and so
  are its words.
- If the lists have any heading such as `Lesson 3` or `Lesona 3`, a numbered Unit, Week or Chapter line is a *unit*, and
  no lesson. In other lists, those lines head the lessons.
- A *possible heading* is flagged. A heading that can't be read is one, however many "=" it has, such as `Lesson 1b`,
  `Lesson 2–3`, `Lesson Two = Food` or `== Lesson 2 ==`. So is a line with a word processor's soft line break in it, and
  one with a label before its entry, as in `Phrases: fale maʻi = hospital`.
- Samoan words end in a vowel. So a line with no "=" is also a possible heading if a word before its meaning has a digit
  from 0 to 9, or ends in a glottal stop or any letter but a, e, i, o or u, long or short. Write `DVD = disc` to teach
  such a word. `Names:` lines aren't held to this.
- A line with "=" is flagged if one of its set phrases has a word that has any digit, or doesn't end in a vowel. So
  `fale maʻi n. = hospital` has to be `fale maʻi (n.) = hospital`, and `3 sami = sea` has to be `3. sami = sea`. Single
  words and names aren't held to this. A line with more than one "=" is flagged too, and so is a meaning with no word.
  None of these ends the lesson.
- Commas separate entries, so a set phrase has to be listed without its own. Words that come together before a meaning
  share it, as in `ʻioe, ia (yes)`.
- If a meaning is in round brackets and a comma or a semicolon follows it, the line goes on with more entries, as in
  `tama (boy), teine (girl, daughter), fale`. Any other meaning runs to the end of the line.
- List marks are no part of an entry, when they begin a line and a space or tab follows. There may be several. They are
  "-", "*" and "•", and on a line with "=", a number, a letter or a Roman numeral with "." or ")" after it. So `2. Food`
  and `A. Home` are possible headings. On a line with "=", digits with "." or ")" need no space if a word that isn't a
  numeral follows at once. So `1.fale = house` teaches only *fale*, but the 1 in `1.5` is no mark.
- Adding a word from a sentence adds one line to the lists. A meaning with one "=" in it is written after a "|", and one
  with more is refused.

### How a paste is read

- Each line is a sentence, with a "|" or a tab between its cells. The spaces at the ends of a cell are dropped.
- A word processor's soft line break (U+000B, U+000C, U+0085, U+2028 or U+2029) is an ordinary line break, also in a
  quoted cell and in the numbers of lines. Sentences that were saved with one stay as they are.
- In a paste that has a tab, a cell that opens with `"` and closes on a later line is one cell. It closes at a `"`
  before a tab or a line's end, and each `"` inside it is doubled. It's read without the spreadsheet's added quotation
  marks, and with a space for each line break. All other quotation marks stay as written.
- A line with text but an empty first cell is left out, and the dialog gives its number. Columns before the Samoan are
  skipped only if they're empty on every line, so that no line's English is taken for its Samoan.
- A line is left out if a sentence here came from it, or has ever had its Samoan and English, letter for letter. So
  corrections don't bring a line back, and deleting its sentence does. In a course that was saved before the page kept
  earlier English, the English that was saved counts as what was pasted.

### Saving and Undo

- The word lists are saved at each pause, and when the tab is hidden or closed. What's typed in a dialog isn't saved
  until you say, so the browser asks before leaving it. Escape or Cancel discards a note or a correction.
- If a tab has missed another's save, your next change there is refused, and you're told and shown the course as it is.
  A dialog keeps what you typed, and warns you if its own sentence has changed. Typing in the word lists gives way to
  the other tab's lists, back to your last pause.
- Undo goes back 100 steps, and a swap or a move is one. It starts over after a reload, or when another tab saves.

## Limits

The page warns of few of these. Here "⇥" is a tab.

**Some lines of the word lists are misread with no flag,** so sentences may be offered too early.

- `Home`, `Mataupu Lua` and `Food = Meaʻai` are taught as entries, and the words under them join the lesson above.
- Whatever follows a lesson's number is its title, so `Lesson 2⇥fale maʻi⇥hospital` teaches nothing.
- A hollow bullet or a label that ends in a vowel is taught in place of its entry, as in `o⇥fale maʻi = hospital`,
  `Phrase: fale maʻi = hospital` or `Upu fou: …`. The bullets "●" and "–" lose nothing, but stay in the entry.
- `sami - sea, fale maʻi - hospital` teaches only *sami*, as it does with tabs. `tama (boy) teine (girl)` teaches only
  *tama*, and `faʻafetai (tele) lava` only *faʻafetai*. `manuia le aso/pō` teaches *manuia le aso* and *pō*.

**Some words can't be listed or told apart.**

- `le DVD = …` and `T-shirt = …` are flagged, so they can only be taught as separate words.
- A single quotation mark looks like a glottal stop. So a quoted *‘ai* is read as *ʻai*, and **Yes, and correct it** may
  remove such a mark. An apostrophe or a quotation mark by itself is punctuation, so *' ai* is read as *ai*. So is
  *?Ai*, where a wrong encoding has left a "?" for the glottal stop.
- A sentence's opening capital makes a name of a word that's also listed as one, so "Manu lelei." is no example of
  *manu*. A correction's new capital does that to a confirmed word too, with no message.

**A paste can lose something.**

- A ditto mark, or a quotation that closes in a later row, can make one cell of several rows.
- A fourth cell is dropped. An empty column after the Samoan is taken for the English, and the English for the
  volunteer, whose name can't be corrected afterwards.
- If two volunteers send the same Samoan and English, only the first is credited.

**Some things happen quietly as you review.**

- When **Yes, everywhere** lapses, an accepted sentence that still fits stays in its set, read as it's written. Only a
  line beside the word lists says so.
- Sets go by their lessons' numbers, so they don't follow lessons that are renumbered, even if they're pinned.
- A returned sentence goes back as the volunteer wrote it, though its note may name a word as you corrected it.
- A set can be printed while a line is left out, and the notice isn't printed.
- A browser has no lock on its storage, so if two tabs save within a few milliseconds, one change may be lost.

No fluent speaker has checked the sample course or the example above. The page is written in Stet, whose pages are
experimental and have mostly been tried in Chromium.

## The code

`stet prove --thorough` proves the claims, and `stet test --thorough --scripts` runs the tests, each of which is beside
the code that it tries. The helpers that tests share are in site/src/page_helpers.tests and
site/src/rules/helpers.tests.

site/src/rules has the rules and their claims, with no page in them. Start at placement.stet.

- course.stet is what the lists teach. word_lists.stet reads them, with a module in word_lists/ for each of its jobs.
- desk.stet is what's saved and each change to it, and promises.stet spells out what a change guarantees.
- submissions.stet and repeats.stet read a paste, and pieces.stet and spelling.stet read a sentence's words.
  look_alikes.stet offers other spellings, and confirmations.stet follows them through a correction.
- board.stet works out the sets, coverage.stet and copies.stet count the examples, and queue.stet ranks the rest.
- swaps.stet and moves.stet say whether each can be made. swap_gains.stet works out a gain, need.stet proves it right,
  and swap_finder.stet finds the best.
- glosses.stet lays out a sentence with its meanings, and reports.stet writes what's copied and downloaded.

In site/src, state.stet has the saved course and all that's worked out from it. review.stet has where the reviewer is in
the queue, destination.stet her choice of lesson, and dialogs.stet the open dialog. actions.stet has what she does to a
sentence, course_file.stet what she does to the whole course, and commands.stet the keys. site/src/views draws it all.

A spec function or a test's plain model is kept apart from the code that it checks, however alike they look, so that one
slip can't change both.

The page uses Stet's look, icons, data table, dialogs, toasts, tabs, popover, tooltips, shortcuts, undo and file button.
It leaves out these parts:

- extra/sortable, since the points decide the queue's order, and a set is in the order that it was pasted.
- extra/panes, since the queue and the open sentence have to stack on a phone.
- extra/diff_view, since it compares documents and files, and a correction is one line shown beside its original.
- widgets/combobox, since a word has only a few look-alikes, and each needs buttons of its own. A set has few sentences
  to swap out too, and their gains are compared side by side. The lesson for a move is a plain select, which a phone
  shows in its own picker.
