// The logbook, as a table in a dialog.
import fields
import extra/data_table { column }
import widgets/dialog
import ../entry { Entry }
import ../session

// The column of parcels sorts by `dropped`, and shows `parcels`.
data Line {
  number: Int,
  cause: Text,
  remedies: Text,
  seconds: Int,
  longest_loop: Int,
  dropped: Int,
  parcels: Text,
  can_try_again: Bool,
}

Line is fields.Fields

fn line_of(entry: Entry) -> Line {
  Line {
    number: entry.number,
    cause: entry.title(),
    remedies: entry.remedy_names(),
    seconds: entry.seconds(),
    longest_loop: entry.longest_loop,
    dropped: entry.dropped,
    parcels: entry.parcels(),
    can_try_again: session.timeline.can_try_again(entry.number),
  }
}

pub view Log(on.close) {
  live lines = session.logbook.entries.reversed().map(line_of)
  live columns = [
    column("cause", "What happened", cell_class: "cause"),
    column("remedies", "Remedies", width: 132),
    column("seconds", "Seconds to settle", width: 108, numeric: true),
    column("longest_loop", "Longest loop", width: 102, numeric: true),
    column("dropped", "Parcels dropped", width: 104, numeric: true),
    data_table.actions_column("Try again", width: 100),
  ]
  live table = data_table.table(@lines, line => "{line.number}", @columns, is_paged: false)

  fn try_again(entry: Int) {
    session.try_again(entry)
    on.close()
  }

  <dialog.Dialog aria-label="Logbook" class="logbook" on.close={on.close()}>
    <h2 tabindex="-1" autofocus>"Logbook"</h2>
    <data_table.Table
      table={@table}
      label="Cuts"
      empty="Cut a link, and what it costs is written here."
    >
      view cell(line, field) {
        if field == "dropped" {
          {line.parcels}
        } else if field != "actions" {
          "{@table.cell_text(line, field)}"
        } else if line.can_try_again {
          <button class="small" on.click={try_again(line.number)}>"Try again"</button>
        }
      }
    </data_table.Table>
    <footer><button on.click={on.close()}>"Close"</button></footer>
  </dialog.Dialog>
}
