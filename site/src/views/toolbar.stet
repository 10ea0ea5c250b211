import icons { Icon }
import uploads
import widgets/menus
import ../course_file
import ../dialogs
import ../review
import ../state

pub view Toolbar() {
  <div class="toolbar row">
    <button
      class="ghost icon"
      aria-label="Undo"
      data-tip="Undo"
      disabled={not state.history.can_undo()}
      on.click={state.undo_change()}
    >
      <Icon name={icons.undo_2}/>
    </button>
    <button
      class="ghost icon"
      aria-label="Redo"
      data-tip="Redo"
      disabled={not state.history.can_redo()}
      on.click={state.redo_change()}
    >
      <Icon name={icons.redo_2}/>
    </button>
    <button
      class="ghost icon"
      aria-label="How it works"
      data-tip="How it works"
      on.click={dialogs.show_help()}
    >
      <Icon name={icons.circle_help}/>
    </button>
    <menus.Popover class="ghost" popup_label="Course">
      view label() { "Course" <Icon name={icons.chevron_down}/> }
      <CourseButtons/>
    </menus.Popover>
    <button on.click={dialogs.start_adding()}><Icon name={icons.plus}/>"Add sentences"</button>
  </div>
}

view CourseButtons() {
  <div class="course-buttons">
    <small class="muted">"Your work is kept in this browser only."</small>
    <button class="ghost" on.click={course_file.save_backup()}>
      <Icon name={icons.download}/>"Save a backup"
    </button>
    <uploads.FileButton
      class="ghost"
      accept=".json"
      multiple={false}
      on.files={for file in value { course_file.restore_backup(file) }}
    >
      <Icon name={icons.folder_open}/>"Open a backup"
    </uploads.FileButton>
    <button class="ghost" on.click={course_file.start_empty()}>
      <Icon name={icons.file}/>"Start an empty course"
    </button>
    <button class="ghost" on.click={course_file.load_sample()}>
      <Icon name={icons.book_open}/>"Load the sample"
    </button>
  </div>
}
