// The dialog in which she pastes her own towns' weather.
import icons { Icon }
import uploads
import widgets/dialog
import ./state
import ./town_file
import ./world { Pasted, Preview }
import ./writer

const example = """
  town, date, warmth (°C), wind (km/h), rain (mm)
  Lisbon, 2026-04-01, 19.5, 14, 0
  Lisbon, 2026-04-02, 17, 26, 3.2
  Kyoto, 2026-04-01, 15.1, 9,
  Kyoto, 2026-04-02, 20.4, 7, 0
  """

pub view PasteButton() {
  var is_open = false

  <button class="primary" on.click={@is_open = true}>
    <Icon name={icons.clipboard_paste}/>"Paste your weather"
  </button>
  if @is_open {
    <dialog.Dialog class="paste" aria-label="Your own weather" on.close={@is_open = false}>
      <PasteForm on.close={@is_open = false}/>
    </dialog.Dialog>
  }
}

fn set_text(text: Str) { state.set_draft(Pasted { ..state.draft, text }) }

view PasteForm(on.close) {
  live preview = state.draft.preview()

  fn accept() {
    state.use_draft()
    on.close()
  }

  <form on.submit={accept()}>
    <h2>"Your own weather"</h2>
    <p class="muted">
      "Paste CSV or spreadsheet cells, with a row for each town and day. Name the columns in the first row, in any order. "
      "For a table with no town column, put a line such as " <code>"# Lisbon"</code> " above it."
    </p>
    <TableField/>
    <div class="row">
      <label>
        "If a column names no unit"
        <select
          value={state.draft.system}
          on.change={state.set_draft(Pasted { ..state.draft, system: value })}
        >
          <option value="metric">"°C, km/h, mm"</option>
          <option value="imperial">"°F, mph, inches"</option>
        </select>
      </label>
      if @preview is :ready(summary) and summary.year is some(chosen) {
        <label>
          "Year to travel"
          <select value={chosen} on.change={state.set_draft(Pasted { ..state.draft, year: value })}>
            for year in summary.years { <option value="{year}">"{year}"</option> }
          </select>
        </label>
      }
    </div>
    <Verdict preview={@preview}/>
    <footer>
      <button
        type="button"
        class="ghost example"
        disabled={@preview is not :blank}
        on.click={set_text(writer.write(state.invented_world.records))}
      >
        "Fill in an example"
      </button>
      if state.has_pasted and state.draft != state.pasted {
        <button type="button" class="ghost" on.click={state.discard_draft()}>
          "Undo my edits"
        </button>
      }
      <button type="button" class="ghost" on.click={on.close()}>"Close"</button>
      if @preview is :blank and state.has_pasted {
        <button class="danger">"Forget my towns"</button>
      } else {
        <button class="primary" disabled={@preview is not :ready(_)}>"Chase this weather"</button>
      }
    </footer>
  </form>
}

view TableField() {
  var complaint = ""

  action add_files(files: List<File>) {
    queue if running

    @complaint = ""
    for file in files {
      name = Files.name(file)
      if await Files.read_text(file) is some(contents) {
        set_text(town_file.add_to(state.draft.text, name, contents))
      } else {
        @complaint += "{name} isn’t UTF-8 text. "
      }
    }
  }

  <uploads.DropZone class="files" on.files={add_files(value)}>
    <textarea
      aria-label="Daily weather"
      placeholder={example}
      spellcheck="false"
      autofocus
      value={state.draft.text}
      on.input={set_text(value)}
    ></textarea>
    <div class="row">
      <uploads.FileButton class="small" accept=".csv,.tsv,.txt" on.files={add_files(value)}>
        "Add files"
      </uploads.FileButton>
      <small>"or drop them here, each named after its town. Nothing leaves this browser."</small>
    </div>
    if not @complaint.is_empty() { <p class="danger" role="alert">{@complaint}</p> }
  </uploads.DropZone>
}

view Verdict(preview: Preview) {
  <div class="verdict" role="status">
    match preview {
      :blank => <p class="muted">"Leave a cell blank if its reading is missing."</p>
      :problem(message) => <p class="danger">{message}</p>
      :ready(summary) => {
        <p class="success">{summary.text}</p>
        <ul class="towns" aria-label="Towns">
          for name in summary.towns { <li>{name}</li> }
        </ul>
        for note in summary.notes { <small>{note}</small> }
      }
    }
  </div>
}
