import ../state
import ./lists_screen { go_to_line }

pub view MendingNotice() {
  live count = state.lists.left_out.size

  if state.lists.left_out.first() is some(first) {
    <div class="alert warning mending" role="status">
      <p>
        if @count == 1 {
          "1 line of the word lists needs mending, line {first}. "
        } else {
          "{@count} lines of the word lists need mending, starting with line {first}. "
        }
        "Until then, no sentence can be accepted. "
        <button class="link" on.click={go_to_line(first)}>"Go to the word lists"</button>
      </p>
    </div>
  }
}
