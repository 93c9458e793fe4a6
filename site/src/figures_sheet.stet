// The list of the keeper's own figures, in a drawer beside the star map.
import fields
import icons { Icon }
import extra/data_table
import widgets/dialog
import ./captions
import ./errand
import ./game
import ./rules/atlas { Objection }

data FigureRow { name: Text, stars: Text, run: Int, best_run: Int, is_tended: Bool }

FigureRow is fields.Fields

pub view FiguresSheet(on.close) {
  var renaming: Text? = none

  <dialog.Sheet side={:right} class="drawer" aria-label="My figures" on.close={on.close()}>
    <header>
      <h2>"My figures"</h2>
      <button class="ghost icon" aria-label="Close" on.click={on.close()}>
        <Icon name={icons.x}/>
      </button>
    </header>
    <p class="muted">
      "A run is the dawns in a row that have found a figure with no gap. Once it's counted, the "
      "gaps of tended figures are settled from your jar, starting at the top of this list."
    </p>
    <FigureTable on.rename={@renaming = value}/>
    if @renaming is some(name) { <RenameDialog name={name} on.close={@renaming = none}/> }
  </dialog.Sheet>
}

view FigureTable(on.rename: Text) {
  // They can't be sorted, since their order is the one that they're tended in.
  live columns = [
    data_table.column("name", "Figure", sortable: false, cell_class: "wrap"),
    data_table.column("stars", "Stars", sortable: false),
    data_table.column("run", "Run", sortable: false),
    data_table.column("best_run", "Best run", sortable: false),
    data_table.column("is_tended", "Tend", sortable: false),
    data_table.actions_column("Changes", width: 220),
  ]
  live rows = game.figures.map(figure => {
    stars = figure.stars().size
    FigureRow {
      name: figure.name,
      stars: "{stars - figure.gaps(game.cave.colony).size} of {stars} lit",
      run: figure.run,
      best_run: figure.best_run,
      is_tended: figure.is_tended,
    }
  })

  live table = data_table.table(@rows, row => row.name, @columns)

  <data_table.Table table={@table} label="Figures" empty="You haven't drawn a figure yet.">
    view cell(row, field) {
      match field {
        "name" => <span class="name">{row.name}</span>
        "is_tended" => <input
          type="checkbox"
          role="switch"
          aria-label="Tend {row.name}"
          checked={row.is_tended}
          on.change={game.set_tended(row.name, checked)}
        />
        "actions" => {
          <button
            class="ghost small"
            aria-label="Move {row.name}"
            on.click={errand.begin_move(row.name)}
          >
            "Move"
          </button>
          <button class="ghost small" aria-label="Rename {row.name}" on.click={on.rename(row.name)}>
            "Rename"
          </button>
          <button
            class="ghost small danger"
            aria-label="Erase {row.name}"
            on.click={await erase(row.name)}
          >
            "Erase"
          </button>
        }
        else => "{@table.cell_text(row, field)}"
      }
    }
  </data_table.Table>
}

fn erase(name: Text) {
  is_sure = await dialog.confirm(
    "Erase {name}?",
    detail: "Its lines and its runs will be lost. Its glowworms will stay where they are.",
    accept: "Erase it",
    decline: "Keep it",
    is_destructive: true,
  )

  if is_sure { game.erase_figure(name) }
}

view RenameDialog(name: Text, on.close) {
  var typed = name
  var objection: Objection? = none

  fn rename() {
    game.rename_figure(name, @typed) catch refused {
      @objection = refused
      return
    }

    on.close()
  }

  <dialog.Dialog aria-label="Rename a figure" on.close={on.close()}>
    <form on.submit={rename()}>
      <label>"New name" <input autofocus autocomplete="off" value={edit @typed}/></label>
      if @objection is some(objection) {
        <p role="alert" class="warning">{captions.reason_for(objection)}</p>
      }
      <footer>
        <button class="primary">"Rename it"</button>
        <button type="button" on.click={on.close()}>"Cancel"</button>
      </footer>
    </form>
  </dialog.Dialog>
}
