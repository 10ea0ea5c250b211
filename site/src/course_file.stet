// What the reviewer does to the course as a whole. Each of these asks first, and can be undone.
import browser
import json
import widgets/dialog
import widgets/menus
import widgets/toasts
import ./review
import ./rules/desk { Desk }
import ./sample/sample { sample_desk }
import ./screens { Screen }
import ./state

pub fn save_backup() {
  Files.download(File([json.encode(state.desk)], "ready-for-which-lesson.json"))
}

pub action restore_backup(file: File) {
  skip if running

  text = await Files.read_text(file)
  desk = json.try_decode<Desk>(text else "") else {
    toasts.show("That file isn’t a backup from this page.", kind: :error)
    return
  }

  count = desk.sentences.size.with_noun("sentence", "sentences")
  await replace_with(desk, "Open this backup of {count}?", :queue)
}

pub action start_empty() {
  skip if running

  await replace_with(Desk(), "Start an empty course?", :lists)
}

pub action load_sample() {
  skip if running

  await replace_with(sample_desk(), "Load the sample course?", :queue)
}

fn replace_with(desk: Desk, question: Str, screen: Screen) {
  detail = "It takes the place of the word lists and sentences that are here now."
  if await dialog.confirm(question, detail: detail, accept: "Replace them", is_destructive: true) {
    menus.close_popover()
    state.replace_desk(desk)
    review.show(:all)
    screens.go_to(screen)
  }
}
