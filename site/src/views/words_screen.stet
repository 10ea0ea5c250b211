// How often learners meet each word and set phrase, with the most neglected first.
import browser
import fields
import icons { Icon }
import extra/data_table { DataTable, FilterOption, column }
import ../review
import ../rules/coverage { Status, Tally }
import ../rules/queue { waiting_examples }
import ../rules/reports { wanted_words_text }
import ../rules/spelling { bare_letters }
import ../screens
import ../state
import ./copy_button { CopyButton }
import ./getting_started { NoWordLists }
import ./target_field { TargetField }

// `index` finds the row in state.tallies, and `letters` lets a search leave out the marks.
data WordRow {
  index: Int,
  word: Text,
  letters: Text,
  meaning: Text,
  lesson: Int,
  examples: Int,
  status: Status,
  waiting: Int,
}

pub WordRow is fields.Fields

fn word_rows() -> List<WordRow> {
  waiting = waiting_examples(state.offers)
  List.filled_by(state.tallies.size, index => {
    tally = state.tallies[index]
    WordRow {
      index,
      word: tally.entry.written,
      letters: bare_letters(tally.entry.spellings.join(" ")),
      meaning: tally.entry.meaning,
      lesson: tally.entry.lesson,
      examples: tally.examples,
      status: tally.status(state.board),
      waiting: waiting.get(tally.entry.written) else 0,
    }
  })
}

pub view WordsScreen() {
  live rows = word_rows()
  live columns = [
    column("word", "Word", also_shows: ["letters"]),
    column("meaning", "Meaning"),
    column("lesson", "Lesson", filter: true, numeric: true, searchable: false),
    column("examples", "Examples", numeric: true, searchable: false),
    column("met", "Where learners meet it", sortable: false, has_data: false),
    column(
      "status",
      "Status",
      filter: true,
      options: Status.all.map(status => FilterOption { value: status.name, label: status.label }),
      searchable: false,
    ),
    column("waiting", "In the queue", numeric: true, searchable: false),
  ]
  live table = data_table.table(@rows, row => row.word, @columns)

  if state.course.lessons.is_empty() {
    <NoWordLists/>
    return
  }

  <Controls/>
  <dl class="stats">
    for status in Status.all {
      <div><dt>{status.label}</dt><dd>"{@rows.count(row => row.status == status)}"</dd></div>
    }
  </dl>
  <div class="words">
    <DataTable table={@table} label="Words" empty="The word lists have no words yet.">
      view cell(row, field) {
        tally = state.tallies.get(row.index) else return
        match field {
          "word" => <span class="samoan" lang="sm" translate="no">{row.word}</span>
          "examples" => "{row.examples} of {tally.wanted}"
          "met" => <Meetings tally={tally}/>
          "status" => <span
            class="badge"
            class.warning={row.status == :short}
            class.success={row.status == :covered}
          >
            {row.status.label}
          </span>
          "waiting" => <Waiting tally={tally} count={row.waiting}/>
          else => "{@table.cell_text(row, field)}"
        }
      }
    </DataTable>
  </div>
}

view Controls() {
  live wanted = wanted_words_text(state.board, state.tallies)
  live is_done = state.tallies.all(tally => tally.status(state.board) == :covered)

  <div class="controls">
    <TargetField
      before="Each word needs"
      after={if state.desk.examples_per_word == 1 { "example" } else { "examples" }}
      target={state.desk.examples_per_word}
      on.change={state.apply([:set_examples_per_word(value)])}
    />
    <div class="row">
      <CopyButton text={@wanted} disabled={@is_done}>"Copy for volunteers"</CopyButton>
      <button
        class="primary"
        disabled={@is_done}
        on.click={Files.download(File([@wanted], "words-needing-examples.txt"))}
      >
        <Icon name={icons.download}/>"Download what’s needed"
      </button>
    </div>
  </div>
}

// A square for each lesson from the one that teaches the word, filled in where a sentence has it.
view Meetings(tally: Tally) {
  live lessons = Set.of(tally.met_in.sorted()).keys().map(number => "Lesson {number}")

  <span
    class="meetings"
    role="img"
    aria-label={if @lessons.is_empty() { "Nowhere" } else { @lessons.join(", ") }}
  >
    for lesson in state.course.lessons {
      <span
        class.untaught={lesson.number < tally.entry.lesson}
        class.met={tally.met_in.has(lesson.number)}
      >
        "{lesson.number}"
      </span>
    }
  </span>
}

view Waiting(tally: Tally, count: Int) {
  fn show_them() {
    review.show(:using(tally.entry))
    screens.go_to(:queue)
  }

  if count == 0 {
    <span class="muted">"None"</span>
  } else {
    <button
      class="link"
      aria-label="Review sentences with {tally.entry.written}"
      on.click={show_them()}
    >
      "Review {count}"
    </button>
  }
}
