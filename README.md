# Ready for Which Lesson

A page for the fluent reviewer of a Samoan course. It places each volunteer's sentence in the earliest
lesson that can support it, and puts first the sentences that use words which learners rarely meet again.
It has no server, and keeps your work in the browser. It's written in Stet, whose pages are experimental
and have mostly been tried in Chromium.

    stet run        # serves it at http://127.0.0.1:8080
    stet release    # writes the site to site/dist

## Using it

It opens on a sample course, which no fluent speaker has checked. Choose **Start your own**, and then:

1. Paste the course's **Word lists**. Commas separate entries, and an entry of several words is a set phrase.

       Lesson 1: Greetings
       tālofa = hello
       ʻo ā mai ʻoe = how are you
       ʻioe, leai
       Names: Sina, Pita

2. **Add sentences**, one to a line, as `Samoan | English | volunteer` or from a spreadsheet. Only the Samoan is needed.
3. Work down the **Queue**. Accept a sentence, return it with a note, or select a word to confirm its
   spelling, correct it or add it to a lesson. Once the lessons fill, swap better sentences in. There's Undo, and `?`
   lists the keys.
4. Under **Lesson sets**, move a sentence to a lesson that suits its topic.
5. Take away the **Lesson sets**, the **Words wanted**, and the **Returned** notes for each volunteer.
   **Course** saves and opens backups.

## How the word lists are read

A line that's *flagged* is listed with its number among the warnings beside the lists, which show eight until
you ask for more. The page never rewrites the lists, and reads them afresh each time, so these rules apply to
saved courses and backups too.

**While any line is flagged, no sentence can be accepted or moved,** since a line that's left out may have a set phrase. Only
a spelling that's listed twice, or as both a name and a word, holds nothing up. Queue and Lesson sets say how many
lines need mending, and lead to the first. Meanwhile, the sets and the queue go by the lines that could be read, and all
else works as usual. So a sentence that was accepted before stays in its set, unless those lines don't support it
there.

- **Lessons** may come in any order, but a number heads only one. A later heading with the same number is
  flagged, and its words are flagged and left out.
- **Units.** If the lists have any heading such as `Lesson 3` or `Lesona 3`, a numbered Unit, Week or Chapter line
  is no lesson. It ends the lesson above, and words under it are flagged and left out until the next lesson
  heading. In other lists, those lines head the lessons.
- **A heading that can't be read,** such as `Lesson 1b`, `Lesson 2–3`, `Lesson Two = Food` or `== Lesson 2 ==`, is
  flagged and ends the lesson above, however many "=" it has. So does a line with a word processor's soft line
  break in it.
- **Labels.** Samoan words end in a vowel. So a line that has no "=" and isn't a `Names:` line is flagged as a
  possible heading if a word before its meaning has a digit, or ends in a letter other than a, e, i, o or u, long or
  short. A glottal stop counts as such a letter. That line ends the lesson too, so write `DVD = disc` to teach such a
  word. A label before an entry, as in `Phrases: fale maʻi = hospital`, is flagged in the same way. The limit is that
  `Home`, `Mataupu Lua` and `Food = Meaʻai` aren't flagged. They're taught as entries, and the words
  under them join the lesson above, so look over the lessons that are shown beside the lists.
- **Meanings.** If a meaning is in round brackets and a comma or a semicolon follows it, the line goes on with more
  entries, as in `tama (boy), teine (girl, daughter), fale`. Any other meaning runs to the end of the line. Words that
  come together before a meaning share it, as in `ʻioe, ia (yes)`. So `tama (boy) teine (girl)` teaches only *tama*,
  and isn't flagged.
- **A set phrase has to be listed without its commas,** since those separate entries.
- **More than one "="** gets a line flagged and left out. The lines after it count as usual.
- **A set phrase that can't be Samoan** gets a line with "=" flagged and left out, if one of its words has a digit or
  doesn't end in a vowel. The lines after it count as usual. So `fale maʻi n. = hospital` has to be
  `fale maʻi (n.) = hospital`, and `3 sami = sea` has to be `3. sami = sea`. Single words and names aren't held to this.
  The limit is that `le DVD` or `T-shirt` can only be taught as separate words.
- **List marks** are no part of an entry, when they begin a line and a space or tab follows. There may be several. They
  are "-", "*" and "•", and on a line with "=", a number, a letter or a Roman numeral with "." or ")" after it. So
  `2. Food` and `A. Home` are flagged as possible headings. On a line with "=", digits with "." or ")" need no space
  if a word that isn't a numeral follows at once. So `1.fale = house` teaches only *fale*, but the 1 in `1.5` is no mark.

## How a paste is read

- **A word processor's soft line break** (U+000B, U+000C, U+0085, U+2028 or U+2029) is an ordinary line break, also in
  a quoted cell and in the numbers of lines. Sentences that were saved with one stay as they are.
- **A cell of several lines.** In a paste that has a tab, a cell that opens with `"` and closes on a later line is one
  cell. It closes at a `"` before a tab or a line's end, and each `"` inside it is doubled. It's read without the
  spreadsheet's added quotation marks, and with a space for each line break. All other quotation marks stay as written.
- **A line with text but an empty first cell** is left out, and the dialog gives its number. That goes for "|" as well
  as tabs. Columns before the Samoan are skipped only if they're empty on every line, so a sheet that starts in its
  second column can't have its English taken for Samoan. A line with more tabs before it than the others is left out,
  and named.
- **A line that's here already** is left out: one that a sentence here came from, or whose Samoan and English a sentence
  has ever had, letter for letter. So corrections don't bring a line back, and deleting its sentence does. In a course
  that was saved before the page kept earlier English, the English that was saved counts as what was pasted.

## What counts as taught

- **A set phrase teaches its words only inside that phrase.** If Lesson 1 has *ʻo ā mai ʻoe*, the
  greeting is ready there, but *mai* by itself is untaught. A phrase can run past a comma, but not a full stop.
- **A set phrase that lies wholly inside a longer one** is treated there as a single word is. It needn't have been
  taught yet, and gets no example from that place. Phrases that only overlap both count.
- **An apostrophe that touches a word is a glottal stop,** so *lo'u* is *loʻu*. A single quotation
  mark looks the same, so a quoted *‘ai* is read as *ʻai*. The meaning under each word shows how it was read.
- **A long mark that has come loose,** as in *tama¯* from a PDF, stays in its word, which is then neither *tama* nor
  *tamā* until the reviewer says. So does any other loose accent, or the � that a wrong encoding leaves.
- **A mark with spaces round it,** as in *ʻ ai* or *tama ¯*, is an untaught word until the sentence is corrected. The
  limit is that an apostrophe or a quotation mark by itself is punctuation, so *' ai* is read as *ai*.
- **One spelling with two meanings counts from the first lesson that lists it,** since the page can't tell them
  apart. The reviewer can choose a later lesson for the sentence.
- **Names need teaching,** on a `Names:` line, but they need no examples. Numerals need teaching too, as do
  fractions such as ½. A raised or circled number is taken for a footnote or a list mark, and passed over, so *tama²*
  is read as *tama*.
- **A spelling that's listed both as a name and as a word or set phrase,** in either order, goes by its capital in the
  sentence, after any glottal stop. With one it's the name, which counts from the first lesson that lists either, and is
  no example. Otherwise it's the word, with the word's own lesson, meaning, points and need. The limit is that a
  sentence's opening capital makes such a word the name, so "Manu lelei." is no example of *manu*.

## Corrections

No correction changes how a word that she confirmed is read, unless she changed that word or is told.

- **If a word occurs as often after a correction as before,** its confirmations stay with it, the first with the first,
  and so on. Capitals and punctuation make no difference to that, though a capital still tells a name from a word.
- **Otherwise** they stay only where the word is in its old place, among as many words as before. If one is dropped and
  its word is still in the sentence, a message names the word.
- **Yes, and correct it** withdraws what she confirmed about the words that it's for, with no message, and keeps the rest.

## Swaps and pins

Each word or set phrase, but no name, has a *need*. That's 1 if it lacks one example, 1+2 if it lacks two, and so on,
and 2 more if the course has a later lesson but no later set uses it. A *swap* puts a waiting sentence in the place of
one in a full lesson, which is then waiting again, with its corrections and confirmed spellings. The swap's *gain* is
how far it lowers the total need.

- **Offers.** A sentence that has no room is offered its best swap, if that gains 1 or more and it's no copy of a
  sentence in a set. Ties go to the earliest lesson, and then to the sentence that's listed last in that set. These
  rows come after the ready ones, greatest gain first.
- **Choosing another.** For any waiting sentence, choose a full lesson that supports it, and then a sentence to take out,
  whatever the gain. The best one in that lesson is chosen to begin with. Accept is off while a full lesson is chosen.
  The choice lapses if the sentence is then offered another lesson with room.
- **Swap,** or the key `s`, makes the swap that's shown, as one step of Undo. While a line of the word lists is flagged,
  offers still show, but no swap can be made. The sentence that would go is just above the button, with a warning that
  names any word or set phrase that would lose its last example.
- **A sentence that no longer fits** takes no part in a swap, and keeps its place. A lesson with too many sentences can
  have swaps.
- **Pins.** Under Lesson sets, pin a sentence or a whole set, and no swap or move shifts it. A pin ends when its sentence is
  taken out, corrected, returned or accepted elsewhere. It lasts while the sentence no longer fits, and **Pin all** and
  **Unpin all** pass over such a sentence, since it isn't in the set. Pins are saved, in backups too, and learners
  never see them.

## Moves

Under Lesson sets, **Move** asks for another lesson. If that has room, the sentence goes there. If it's full, or has too
many, she also chooses a sentence in its set, and the two trade lessons. A move is one step of Undo, and changes nothing
about a sentence but its lesson. In these cases nothing moves, and the page says why:

- **A lesson is too early** for the sentence that would go there, even if it has room. In a trade, that goes for both.
- **Either sentence is pinned.**
- **A line of the word lists is flagged,** so that no sentence can be accepted. That bars moving to a later lesson too,
  since the line that's left out may have a set phrase from a later one still.
- **A sentence no longer fits,** so it isn't in a set. It keeps its place, which may leave a full lesson with nothing to
  trade.

Printing backs out of a move that's being chosen, so that the sets are printed.

## The rules that it keeps

A proof here covers every input, for calls that finish without a panic. The proofs are about the rules in
site/src/rules, and they all share these gaps:

- **The page is only tested:** that it passes the rules the right values, draws what they return, and saves the course.
- **They go by the word lists as the page reads them,** and reading a line is only tested. A heading or a set phrase
  that's misread without a flag can let a sentence in too early, so look over the lessons that are shown beside the
  lists. "Limits" has examples.
- **Undo, Redo and backups are only tested.** They bring back a whole course as it was, with its acceptances and pins,
  even if a line was flagged or a lesson had too many.

**A sentence is never placed before all its words and set phrases have been taught.**

- Proved: a sentence's earliest lesson is the first by which they have all been taught, leaving out those that lie inside
  a longer set phrase. So a set phrase by itself is ready in its own lesson. A word is marked untaught exactly if it has
  no entry of its own and isn't part of a set phrase in that sentence.
- Proved: no lesson set has a sentence that's too early, even after the word lists change. Such a sentence goes back to
  the top of the queue.
- Proved: a sentence is placed by the words of its own text, in order. No word with a Samoan letter or a digit is
  skipped, and no set phrase runs past a full stop.
- Proved: a lesson runs from the first heading with its number to the next heading, unit or possible heading. It teaches
  the spellings that are read from those lines, and no others. One that's listed twice counts from the earlier lesson.
  If it's both a name and a word, the word keeps its own lesson, and the name has the first of either.
- Proved: no sentence is accepted while a line is *left out*, and the lines to mend are exactly those. A line is left out
  if it's a possible heading, a heading whose number is taken, or a line of words from which no entry is taken, such as
  one whose set phrase can't be Samoan. One that's only partly read doesn't count.
- Only tested: the warnings, which signs end a word, which count as full stops, which words begin with a capital, and
  which can't be Samoan. Generated word lists and courses are compared with plain models.

**Words that differ by a long vowel mark or a glottal stop stay distinct, unless the reviewer says otherwise.**

- Proved: two words get one spelling exactly if they have the same letters and marks, apart from capitals, invisible
  characters and how a mark was typed. Adding a long mark or a glottal stop anywhere in a word makes another
  spelling. A mark that touches a word is never cut off as punctuation, and a ʻ or ¯ by itself is never skipped.
  Entries are spelled as sentences are.
- Proved: a word is read as another only where the reviewer has confirmed it, and always there, until that confirmation
  lapses or is withdrawn.
- Proved: a correction keeps exactly the confirmations that "Corrections" says, and passes none to another word. The
  words to tell her about are exactly those that lose one and are still in the sentence. Only tested: showing that
  message, and that **Yes, and correct it** needs none.
- Proved: an offered spelling differs from what's written only by glottal stops and accents, and a set phrase isn't
  offered across a full stop. Only tested: that every look-alike is offered.
- Where the proofs stop: they cover the ways to type a mark that `Mark` lists in spelling.stet, and trust Unicode to say
  which letters and marks are the same.
- Only tested: that *tāma* and *tamā* differ when the long marks are typed as separate characters, on every word of three
  sounds. So is that no other loose accent is dropped, on every character up to U+FFFF.

**The page never changes anyone's Samoan by itself.**

- Proved: no change to a course alters a sentence's text except the reviewer's correction, and none alters the
  volunteer's original or name. Only her correction alters its English. The pieces that a sentence is drawn from add up
  to its text, byte for byte.
- Proved: **Yes, and correct it** changes only the chosen words that are spelled another way, and gives each its
  offered spelling, apart from capitals. It withdraws what she had confirmed about those words in that sentence.
  Only tested: that it keeps the capitals that were written.
- Proved, on Stet's experimental model of a page: the step that replaces the whole course is taken only after she says
  yes. Only tested: that backups, the sample and starting over use that step, and what they put there.
- Only tested: splitting a paste, which drops the spaces at the ends of cells and joins a cell's lines, the dialog for
  corrections, and what's drawn, copied and downloaded. So is adding a word from a sentence, which adds one line to the
  word lists and leaves the rest as they are.

**Pasting the same list again adds nothing, unless one of its sentences has been deleted.**

- Proved: after a paste, the course has the Samoan and English of each line that was read from it. It remembers them
  until that sentence is deleted, and pasting only what it remembers changes nothing, even from another volunteer.
- Only tested: that this lasts through a reload, and that older backups open.

**The queue favors neglected words.** Each word or set phrase earns a sentence a point for every example that it
still needs, and 2 more if this would be the first time that it came back in a later lesson. An example is a
sentence in a lesson set.

Two sentences are *copies* if they're read as the same words and set phrases in the same order, with any confirmed
spellings. Capitals, punctuation, English and volunteer make no difference, unless a stop breaks up a set phrase or a
capital makes a word a name.
Copies in the sets are one example. Each takes a place, and one in a later lesson counts as meeting its words again.
A waiting copy of a sentence in a set earns no points, and its row names the earliest lesson that has it.

- Proved: the queue has every waiting sentence once. First come those that no longer fit their lessons, then those
  that are ready, those offered a swap, those with no room and those with untaught words. Each group is in order of
  points, or of gain for swaps.
- Proved: a sentence is offered the earliest lesson that supports it and has room. Its points there, the count of
  examples, and the earliest lesson with a copy follow the rules above. Another example of a word never raises its points.
- Proved: if the sets have a word in just one sentence and its copies, that word has one example.
- Proved: every listed word and set phrase is tallied, whatever names are listed, and is wanted for just as long as some
  lesson would give points for it.
- Only tested: the order of sentences with equal points or gains, the filters, and the order and text of the words wanted.

**A full lesson takes no more.**

- Proved: no change takes one more place in a lesson that's full, and a set has only the sentences that were accepted for
  it. So only making lessons smaller leaves one with too many, and that removes nothing.
- Proved: a lesson with room takes any sentence that it supports, unless a line is left out.

**A swap changes the need by exactly the gain shown, so following the offers comes to an end.**

- Proved: the total need after a swap is the need before it, less the gain. The need is never below 0, and an offer
  gains at least 1.
- Proved: a swap lists exactly the words and set phrases whose need would change, each once and with its true change. It
  marks exactly those that would lose their last example.
- Proved: a sentence with no room is offered the best swap there is, with ties as above, exactly if that gains 1 or
  more and it's no copy of a sentence in a set. No other sentence is offered one.
- Only tested: which sentence is chosen to begin with when she picks a lesson, and the order of the listed words.

**A swap happens whole or not at all, never takes out a pinned sentence, and never changes how many places are taken.**

- Proved: all three. A swap changes nothing but where its two sentences stand.
- Proved: a swap is made exactly if one sentence is waiting, the other is unpinned and in a full lesson's set, that
  lesson supports them both, and no line is left out. So what bars accepting bars swapping in, apart from lack of room.
- Proved: only an accepted sentence is pinned, only the reviewer pins it, and the pin lasts until she unpins it or that
  acceptance ends.
- Only tested: the button and the keys, what's shown above the button, refusing a swap from a tab that's behind,
  and that pins are saved and kept from learners.

**A move happens whole or not at all, and the sets together have the same sentences after it as before. It never shifts
a pinned sentence, and never takes one more place in a full lesson.**

- Proved: all four. A move changes nothing but the lesson of its sentence, and of the one that it trades with.
- Proved: a sentence can move exactly if it's unpinned and in a set, the other lesson supports it, no line is left out,
  and that lesson has room. It can trade exactly if that lesson is full instead, and the other sentence is unpinned, in
  that lesson's set, and supported by the lesson that it would go to.
- Only tested: which reason is given, the dialog, a double click, the keyboard, a phone, printing, and refusing a
  move from a tab that's behind.

Generated sessions are played on the rules and on a plain model, and their sets, queues, pins and gains compared after
each step. After a session, every move and trade is tried on both.
The page tests check which change each button makes, and read back the figures and lists. They include two tabs that
go for a lesson's last place, and each sort of change from a tab that has missed another's save. A browser has no lock
on its storage, so if two tabs save within a few milliseconds, one change may be lost.

## Smaller rules

- A sentence that no longer fits its lesson keeps its place there until the reviewer deals with it, since it goes
  back by itself as soon as the word lists support it. So a lesson can show "3 of 4" and be full.
- A spelling can be confirmed everywhere only if the course doesn't have it, and that lapses if the course adds it.
- When a word is added from a sentence, a meaning with one "=" in it is written after a "|", and one with more is refused.
- If a tab has missed another's save, her next change there is refused, and she's told and shown the course as it is.
  A dialog keeps what she typed, and warns her if its own sentence has changed. Typing in the word lists gives way to
  the other tab's lists, back to her last pause.
- The word lists are saved at each pause, and when the tab is hidden or closed. What's typed in a dialog isn't saved
  until she says, so the browser asks before leaving it. Escape or Cancel discards a note or a correction.
- Undo goes back 100 steps, and starts over after a reload or when another tab saves.

## Limits

These are besides the ones given above, and the page doesn't warn of them. REVIEWS.md has the inputs. Here "⇥" is a tab.

**Some lines of the word lists lose a set phrase,** so its sentences may be offered too early.

- Whatever follows a lesson's number is its title, so `Lesson 2⇥fale maʻi⇥hospital` teaches nothing.
- A hollow bullet or a label that ends in a vowel is taught in place of its entry, as in `o⇥fale maʻi = hospital`,
  `Phrase: fale maʻi = hospital` or `Upu fou: …`. The bullets "●" and "–" lose nothing, but stay in the entry.
- `sami - sea, fale maʻi - hospital` teaches only *sami*, as it does with tabs. `faʻafetai (tele) lava` teaches only
  *faʻafetai*, and `manuia le aso/pō` teaches *manuia le aso* and *pō*.

**Pasting**

- A ditto mark, or a quotation that closes in a later row, can make one cell of several rows.
- A fourth cell is dropped. An empty column after the Samoan is taken for the English, and the English for the
  volunteer, whose name can't be corrected afterwards.
- If two volunteers send the same Samoan and English, only the first is credited.
- A "?" that a wrong encoding left for a glottal stop is punctuation, so *?Ai* is read as *ai*.

**Reviewing**

- When **Yes, everywhere** lapses, an accepted sentence that still fits stays in its set, read as it's written. Only a
  line beside the word lists says so.
- Sets go by their lessons' numbers, so they don't follow lessons that are renumbered, even if they're pinned.
- **Yes, and correct it** takes a single quotation mark that touches the word for a glottal stop, and may remove it.
- A returned sentence goes back as the volunteer wrote it, though its note may name a word as she corrected it.
- A set can be printed while a line is flagged, and the notice isn't printed.

## The code

site/src/rules has the rules and their claims, with no page in them. Start at placement.stet, for swaps at
swaps.stet, and for moves at moves.stet. site/src/views draws them, and state.stet and review.stet have the page's state.

It uses Stet's look, icons, data table, dialogs, toasts, tabs, popover, tooltips, shortcuts, undo and file button.
It leaves out these parts:

- extra/sortable, since the points decide the queue's order, and a set is in the order that it was pasted.
- extra/panes, since the queue and the open sentence have to stack on a phone.
- extra/diff_view, since it compares documents and files, and a correction is one line shown beside its original.
- widgets/combobox, since a word has only a few look-alikes, and each needs buttons of its own. A set has few
  sentences to swap out too, and their gains are compared side by side. The lesson for a move is a plain select, which a
  phone shows in its own picker.
