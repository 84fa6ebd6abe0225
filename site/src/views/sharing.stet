// The buttons that pass explanations between laptops, as a file.
import icons { Icon }
import json
import uploads
import widgets/toasts
import ../notebook
import ../rules/handout { Handout }
import ../rules/rock { Rock }
import ../rules/series { Series }

// A warning names this many rocks, and counts the rest.
const most_named = 5

pub view Sharing() {
  <button on.click={download()}><Icon name={icons.download}/>"Download for other teams"</button>
  <uploads.FileButton accept=".json" on.files={for file in value { receive(file) }}>
    <Icon name={icons.folder_open}/>
    "Open a team's file"
  </uploads.FileButton>
}

fn download() {
  text = json.encode(Handout(notebook.current))
  Files.download(Files.from_bytes("{notebook.current.name}.json", "application/json", text))
}

action receive(file: File) {
  queue if running

  text = await Files.read_text(file) else ""
  received = json.try_decode<Handout>(text) else return toasts.show(
    "“{Files.name(file)}” isn't a team's file from this page, or it's damaged.",
    kind: :error,
  )

  joined = notebook.receive(received)
  toasts.show("{notebook.current.name}: added {additions(joined, notebook.current)}.")

  disputed = received.disputed(joined?.rocks else [])
  if not disputed.is_empty() {
    toasts.show(
      "“{Files.name(file)}” differs from your analysis of {listed(disputed)}. Your analyses were kept, and are the ones scored.",
      kind: :warning,
      duration: 0s,
    )
  }
}

fn listed(rocks: [Rock]) -> Text {
  names = rocks.first_items(most_named).map(rock => Text(rock.name)).join(", ")
  if rocks.size > most_named { "{names} and {rocks.size - most_named} more" } else { names }
}

fn additions(joined: Series?, now: Series) -> Text {
  count = now.explanations.size - (joined?.explanations.size else 0)
  explanations = count.with_noun("new explanation", "new explanations")
  before = joined else return explanations
  rocks = now.rocks[before.rocks.size..]
  if rocks.is_empty() { return explanations }
  both = "{explanations} and {rocks.size.with_noun("new rock", "new rocks")}"
  if rocks.any(rock => rock.is_counted) { both } else { "{both}, unticked" }
}
