// Saving the lists to a file, opening one, and starting over.
import browser
import icons { Icon }
import json
import uploads
import widgets/dialog
import widgets/toasts
import ../books
import ../rules/saved
import ../rules/starting

fn download() {
  Files.download(File([json.encode(books.current)], "two-lists-{books.today()}.json"))
}

// The untouched example is nobody's work, so it goes without a question.
fn may_replace(question: Str, accept: Str) -> Bool {
  if not books.is_started or books.current == starting.example() { return true }
  detail =
    "The lists that are here now will go, for every quarter. To keep them, save a file first."
  await dialog.confirm(question, detail: detail, accept: accept, is_destructive: true)
}

action open_file(file: File) {
  queue if running

  text = await Files.read_text(file) else ""
  if saved.read(text) is some(found) and not found.categories.is_empty() {
    if await may_replace("Open this file?", "Replace the lists") { books.open(found) }
  } else {
    toasts.show("That file wasn't saved by this page, or it's damaged.", kind: :error)
  }
}

pub action start_over() {
  skip if running

  if await may_replace("Start over?", "Erase the lists") { books.start_over() }
}

pub view OpenButton() {
  <uploads.FileButton
    class="ghost"
    accept=".json"
    multiple={false}
    on.files={for file in value { open_file(file) }}
  >
    <Icon name={icons.folder_open}/>"Open a file"
  </uploads.FileButton>
}

pub view FileActions() {
  <footer class="notice screen-only">
    "The lists are kept only in this browser. A file is a backup, and a way to send them."
    <button class="ghost" on.click={download()}><Icon name={icons.download}/>"Save a file"</button>
    <OpenButton/>
    <button class="ghost" on.click={start_over()}><Icon name={icons.eraser}/>"Start over"</button>
  </footer>
}
