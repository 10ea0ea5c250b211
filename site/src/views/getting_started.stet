import ../course_file
import ../dialogs
import ../review
import ../sample/sample { sample_word_lists }
import ../screens
import ../state

pub view SampleNotice() {
  if state.is_unreadable {
    <p class="alert danger" role="alert">
      "What was saved in this browser can’t be read, so this is the sample course. If you have a backup, open it from Course."
    </p>
  } else if state.desk.word_lists == sample_word_lists {
    <p class="sample">
      "This is a sample course to try things on. "
      <button class="link" on.click={course_file.start_empty()}>"Start your own"</button>
    </p>
  }
}

pub view NoWordLists() {
  <div class="empty">
    <h2>"Begin with the course’s word lists"</h2>
    <p>"They say which lesson teaches each word, and so where each sentence can go."</p>
    <button class="primary" on.click={screens.go_to(:lists)}>"Paste word lists"</button>
  </div>
}

pub view NothingWaiting() {
  <div class="empty">
    if state.desk.sentences.is_empty() {
      <h2>"Now add the volunteers’ sentences"</h2>
      <p>"Each will be shown with its earliest lesson and any untaught words."</p>
    } else {
      <h2>"Mālō! Every sentence has been reviewed"</h2>
      <p>
        "Your lessons are under Lesson sets, and what to ask volunteers for next is under Words wanted."
      </p>
    }
    <button class="primary" on.click={dialogs.start_adding()}>"Paste sentences"</button>
  </div>
}
