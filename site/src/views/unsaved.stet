import router

// Has the browser ask before a reload or a closed tab, for as long as it's drawn.
pub view Unsaved() {
  task ask {
    await router.ask_before_leaving("Leave without saving what you’ve typed?")
  }
}
