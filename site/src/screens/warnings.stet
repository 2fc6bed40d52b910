// What was saved in this browser and can't be read.
import widgets/dialog
import ../state/printing
import ../state/unread

pub view Warnings() {
  for at, text in unread.texts key at {
    <div class="alert warning row unread" role="alert">
      <span>
        "Some lines that were saved in this browser can't be read. Their text is kept until you discard it."
        if unread.texts.size > 1 { " This is text {at + 1} of {unread.texts.size}." }
      </span>
      <button class="small" on.click={download(text)}>"Download the text"</button>
      <button class="small" on.click={ask_to_discard(text)}>"Discard the text…"</button>
    </div>
  }
  if printing.is_unreadable {
    <p class="alert warning" role="alert">
      "This line's last batch can't be read, so every poster is listed as new, and none to take down."
    </p>
  }
}

fn download(text: Str) {
  Files.download(Files.from_bytes("unreadable-lines.txt", "text/plain", text))
}

action ask_to_discard(text: Text) {
  skip if running

  is_sure = await dialog.confirm(
    "Discard the text that can't be read?",
    detail: "The lines in it will be gone for good, unless you've downloaded it. The lines on this page stay.",
    accept: "Yes, discard it",
    decline: "No",
    is_destructive: true,
  )

  if is_sure { unread.discard(text) }
}
