// The hall's list of overdue jobs.
import calls
import icons { Icon }
import locale
import extra/data_table { column }
import widgets/dialog
import ../../share/money { dollars }
import ../../src/chores { ListedChore, Progress }
import ./chore_forms { EditChoreDialog, NewChoreDialog }
import ./chore_parts { ChoreText }
import ./layout { Shell }
import ../../src/account

view ChoresScreen() at "/chores" in Shell {
  live viewer = await Server.account.viewer()
  live listed = await Server.chores.list()
  var is_adding = false

  <title>"Chores"</title>
  <header>
    <hgroup>
      <h1>"Overdue chores"</h1>
      <p>"Take one on, and its credit comes off your rent."</p>
    </hgroup>
    if @viewer.is_on_committee {
      <button class="primary" on.click={@is_adding = true}>
        <Icon name={icons.plus}/>"Add a chore"
      </button>
    }
  </header>
  <ChoreTable listed={@listed} may_change={@viewer.is_on_committee}/>
  if @is_adding { <NewChoreDialog on.close={@is_adding = false}/> }
}

table progress_look(progress: Progress) -> (Literal, Literal) {
  :open     => ("Open", "warning")
  :promised => ("Promised", "primary")
  :done     => ("Done", "success")
}

fn chore_columns(may_change: Bool) -> List<data_table.Column> {
  options =
    Progress.all.map(it => data_table.FilterOption { value: it.name, label: progress_look(it).0 })
  var columns: List<data_table.Column> = [
    column("chore.job.title", "Chore", cell_class: "wrap", also_shows: ["chore.job.details"]),
    column("progress", "Status", options: options),
    column("chore.due", "Was due"),
    column("chore.job.credit", "Credit"),
  ]

  if may_change { columns.push(data_table.actions_column("Change", width: 96)) }
  columns
}

view ChoreTable(listed: List<ListedChore>, may_change: Bool) {
  live table = data_table.table(listed, it => it.id, chore_columns(may_change))
  var edited_id: Text? = none

  <div class="row">
    <data_table.Search table={@table} label="Search the chores"/>
    <data_table.Filter table={@table} field="progress"/>
  </div>
  <data_table.Table table={@table} label="Chores" empty="There are no chores on the list.">
    view cell(row, field) {
      match field {
        "chore.job.title" => <ChoreText listed={row}/>
        "progress" => {
          (label, tone) = progress_look(row.progress)
          <span class="status {tone}">{label}</span>
        }
        "chore.due" => "{locale.date(row.chore.due)}"
        "chore.job.credit" => "{dollars(row.chore.job.credit)}"
        else => if row.progress is :open {
          <ChoreButtons listed={row} on.edit={@edited_id = row.id}/>
        }
      }
    }
  </data_table.Table>
  if listed.size > 10 { <data_table.Footer table={@table}/> }
  if listed.first_where(it => it.id == @edited_id) is some(edited) {
    <EditChoreDialog listed={edited} on.close={@edited_id = none}/>
  }
}

view ChoreButtons(listed: ListedChore, on.edit) {
  live title = listed.chore.job.title
  live decision = calls.deciding_on(listed.chore)

  <span class="chore-buttons">
    <button class="ghost icon" aria-label="Edit {@title}" on.click={on.edit()}>
      <Icon name={icons.pencil}/>
    </button>
    <button
      class="ghost icon"
      aria-label="Remove {@title}"
      on.click={
        if await dialog.confirm("Remove “{@title}”?", accept: "Remove it", is_destructive: true) {
          await Server.chores.remove(listed.id, @decision.seen)
        }
      }
    >
      <Icon name={icons.trash}/>
    </button>
  </span>
}
