// A killed browser can lose a minute of local storage. So the evening and the best score are each
// backed up in a file, which is on disk in a moment.
import browser

// A file that's missing or damaged is empty. It's none if the browser refuses to read it.
pub fn read_text(name: Str) -> Text? {
  match await Storage.get_file(name) {
    :found(file) => await Files.read_text(file) else ""
    :missing => ""
    :failed(_) => none
  }
}

// If the browser refuses, there's still local storage.
pub fn write_text(name: Str, text: Str) { _ = await Storage.set_file(name, File([text], name)) }
