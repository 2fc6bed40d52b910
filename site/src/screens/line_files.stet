// Saves a line in a file with its last batch, as a backup or for a colleague, and opens one.
import icons { Icon }
import json { Json }
import page
import uploads
import widgets/toasts
import ../batch/batch { Batch }
import ../state/desk
import ../state/line { Line }
import ../state/printing

data LineFile { line: Line, batch: Batch }
LineFile is Json { is_saved = true }

pub view FileButtons() {
  <uploads.FileButton
    class="ghost"
    aria-label="Open a file"
    accept=".json"
    on.files={for file in value { open(file) }}
  >
    <Icon name={icons.folder_open}/>
    <span class="wide-only">"Open"</span>
  </uploads.FileButton>
  <button
    class="ghost"
    aria-label="Download this line"
    disabled={printing.is_loading}
    on.click={download()}
  >
    <Icon name={icons.download}/>
    <span class="wide-only">"Download"</span>
  </button>
}

fn download() {
  text = json.encode(LineFile { line: desk.line, batch: printing.batch })
  Files.download(Files.from_bytes("line-{desk.line.heading.number}.json", "application/json", text))
}

// A file is added beside the other lines, so that opening one never loses anything.
action open(file: File) {
  queue if running

  text = await Files.read_text(file) else ""
  opened = json.try_decode<LineFile>(text) else {
    toasts.show("{Files.name(file)} isn't a line that was downloaded from this page.", kind: :error)
    return
  }

  id = page.uuid()
  printing.adopt(id, opened.batch)
  desk.save_line(id, opened.line)
  toasts.show("Line {opened.line.heading.number} has been added.", kind: :success)
}
