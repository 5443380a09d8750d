// The logbook, as a table in a dialog.
import fields
import extra/data_table { column }
import widgets/dialog
import ../logbook { Entry }
import ../session
import ../tools { Tool }

data Line {
  number: Int,
  cause: Text,
  remedies: Text,
  seconds: Int,
  longest_loop: Int,
  dropped: Int,
}

Line is fields.Fields

fn line_of(entry: Entry) -> Line {
  names = Tool.all
    .filter(tool => tool.remedy is some(remedy) and entry.remedies.has(remedy))
    .map(tool => Text(tool.label))
  Line {
    number: entry.number,
    cause: entry.title(),
    remedies: if names.is_empty() { "None" } else { names.join(", ") },
    seconds: entry.seconds(),
    longest_loop: entry.longest_loop,
    dropped: entry.dropped,
  }
}

pub view Log(on.close) {
  live lines = session.logbook.entries.reversed().map(line_of)
  live columns = [
    column("cause", "What happened", width: 300),
    column("remedies", "Remedies", width: 200),
    column("seconds", "Seconds to settle", numeric: true),
    column("longest_loop", "Longest loop", numeric: true),
    column("dropped", "Parcels dropped", numeric: true),
  ]
  live table = data_table.table(@lines, line => "{line.number}", @columns, is_paged: false)

  <dialog.Dialog aria-label="Logbook" class="logbook" on.close={on.close()}>
    <h2 tabindex="-1" autofocus>"Logbook"</h2>
    <data_table.Table
      table={@table}
      label="Cuts"
      empty="Cut a link, and what it costs is written here."
    />
    <footer><button on.click={on.close()}>"Close"</button></footer>
  </dialog.Dialog>
}
