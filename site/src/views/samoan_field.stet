import browser

const marks: List<Text> = ["ā", "ē", "ī", "ō", "ū", "ʻ"]

// A text area with keys for the letters that most keyboards lack. The browser is told not to
// correct or capitalize what's typed.
pub view SamoanField(id: HtmlName, label: Str, text: Str, on.change: Text, ...textarea) {
  fn insert(mark: Str) {
    field = document.get_element_by_id(id)?.as<HTMLTextAreaElement>() else return
    field.set_range_text(mark, field.selection_start, field.selection_end, selection_mode: :end)
    field.focus()
    on.change(field.value)
  }

  <div class="samoan-field">
    <div class="above">
      <label for={id}>{label}</label>
      <div class="marks" role="group" aria-label="Letters to insert">
        for mark in marks {
          <button type="button" class="small" aria-label="Insert {mark}" on.click={insert(mark)}>
            {mark}
          </button>
        }
      </div>
    </div>
    <textarea
      id={id}
      lang="sm"
      spellcheck="false"
      autocorrect="off"
      autocapitalize="off"
      value={text}
      on.input={on.change(value)}
      ...
    ></textarea>
  </div>
}
