// The buttons that pass explanations between laptops, as a file.
import icons { Icon }
import json
import uploads
import widgets/toasts
import ../notebook
import ../rules/handout { Handout }

pub view Sharing() {
  <button on.click={download()}><Icon name={icons.download}/>"Download for other teams"</button>
  <uploads.FileButton accept=".json" on.files={for file in value { receive(file) }}>
    <Icon name={icons.folder_open}/>
    "Open a team's file"
  </uploads.FileButton>
}

fn download() {
  text = json.encode(Handout(notebook.current))
  Files.download(Files.from_bytes("{notebook.current.name}.json", "application/json", text))
}

action receive(file: File) {
  queue if running

  text = await Files.read_text(file) else ""
  received = json.try_decode<Handout>(text) else return toasts.show(
    "“{Files.name(file)}” isn't a team's file from this page, or it's damaged.",
    kind: :error,
  )

  before = notebook.explanation_count
  notebook.receive(received)
  added = notebook.explanation_count - before
  toasts.show(
    "{notebook.current.name}: added {added.with_noun("new explanation", "new explanations")}."
  )
}
