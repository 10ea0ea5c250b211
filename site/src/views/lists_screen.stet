// The word lists as the reviewer types them, beside what the page makes of them.
import ../rules/course { Entry, Lesson }
import ../rules/word_lists/problems { Problem }
import ../screens
import ../state
import ./samoan_field { SamoanField }
import ./slipped_notice { SlippedNotice }

const problems_shown = 8
const example = """
  Lesson 1: Greetings
  tālofa = hello
  ʻo ā mai ʻoe = how are you
  ʻioe, leai
  Names: Sina, Pita
  """

pub view ListsScreen() {
  live entries = state.course.entries_in_order().group_by(entry => entry.lesson)

  <p class="lead">
    "Begin each lesson with a line such as “{state.lists.heading_word} 3: At home”. Below it, write “word = meaning”, or several words with commas between. Words with only spaces between are a set phrase. Changes are saved as you type."
  </p>
  <div class="sides">
    <SamoanField
      id="word-lists"
      label="The course’s word lists"
      class="editor"
      placeholder={example}
      text={state.typed_lists}
      on.change={state.type_word_lists(value)}
      on.blur={state.stop_typing()}
    />
    <div class="stack">
      <Problems problems={state.lists.problems}/>
      <SlippedNotice/>
      <ConfirmedSpellings/>
      if state.course.lessons.is_empty() {
        <p class="empty">"Each lesson will appear here as the page reads it."</p>
      }
      for lesson in state.course.lessons {
        <LessonWords lesson={lesson} entries={@entries.get(lesson.number) else []}/>
      }
    </div>
  </div>
}

view Problems(problems: [Problem]) {
  var shows_all = false
  live shown = if @shows_all { problems.size } else { problems_shown }

  if not problems.is_empty() {
    <div class="alert warning">
      <ul class="problems" tabindex="-1">
        for index, problem in problems.first_items(@shown) key index {
          <li>
            <button class="link" on.click={go_to_line(problem.line)}>"Line {problem.line}"</button>
            ": {problem.message(state.lists.heading_word)}"
          </li>
        }
        if problems.size > @shown {
          <li>
            <button class="link" on.click={@shows_all = true}>
              "and {problems.size - @shown} more"
            </button>
          </li>
        }
      </ul>
    </div>
  }
}

pub fn go_to_line(line: Int) {
  screens.go_to(:lists)
  lines = state.desk.word_lists.split_text("\n").first_items(line).map(it => "{it}")
  Window.place_caret("word-lists", lines.join("\n"))
  Window.focus("word-lists")
}

view ConfirmedSpellings() {
  if not state.desk.confirmed.is_empty() {
    <section class="sheet confirmed">
      <header><h2>"Spellings you confirmed everywhere"</h2></header>
      <ul tabindex="-1">
        for written, taught in state.desk.confirmed key written {
          <li>
            <p>
              <span class="samoan" lang="sm">{written}</span>
              if state.course.spells(written) {
                " is now in the course, so it’s no longer read as "
              } else {
                " is read as "
              }
              <span class="samoan" lang="sm">{taught}</span>
            </p>
            <button
              class="ghost small"
              aria-label="Withdraw {written}"
              on.click={state.apply([:confirm_everywhere(written, none)])}
            >
              "Withdraw"
            </button>
          </li>
        }
      </ul>
    </section>
  }
}

view LessonWords(lesson: Lesson, entries: [Entry]) {
  <section class="sheet">
    <header>
      <h2>{lesson.heading()}</h2>
      <small class="muted">{entries.size.with_noun("entry", "entries")}</small>
    </header>
    <p class="entries">
      for entry in entries key entry.key() {
        <span class="entry kind-{entry.kind.name}" title={entry.meaning}>
          <span lang="sm" translate="no">{entry.written}</span>
          if entry.kind != :word { " " <small>{entry.kind.name}</small> }
        </span>
      }
    </p>
  </section>
}
