import router

// While this is drawn, the browser asks before the page is reloaded or closed. It shows nothing.
pub view UnsavedWork() {
  task ask { await router.ask_before_leaving("Leave without saving?") }
}
