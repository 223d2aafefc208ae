// One crevice's sheet. It isn't a dialog, since the viewer goes on watering and watching beside it.
import fields
import icons { Icon }
import extra/data_table
import ../rules/earnings { Temper }
import ../rules/land { Crevice }
import ./figures
import ./inks
import ./session
import ./timers { Timers }

pub fn open(crevice: Crevice) {
  session.visit(crevice)
  Window.focus("sheet-title")
  Window.scroll_into_view("sheet")
}

fn close(crevice: Crevice) {
  session.close_sheet()
  Window.focus("row-{crevice.name}")
}

pub view Sheet(crevice: Crevice) {
  live last_spell = session.state.logbook(crevice).last_spell
  live since = session.state.logbook(crevice).counted_since()

  <section id="sheet" aria-labelledby="sheet-title" on.keydown.escape={close(crevice)}>
    <header>
      <h2 id="sheet-title" tabindex="-1">{crevice.label}</h2>
      <button class="ghost icon small" aria-label="Close the sheet" on.click={close(crevice)}>
        <Icon name={icons.x}/>
      </button>
    </header>
    <Timers crevice={crevice}/>
    <h3>"What waking has earned since {figures.clock(@since)}"</h3>
    <Lines crevice={crevice}/>
    <div class="blotting">
      <p class="spell">
        if @last_spell is some(ticks) {
          "The last wet spell at its middle lasted {figures.seconds(ticks)} s."
        } else {
          "No wet spell has finished at its middle yet."
        }
      </p>
      <button class="small" on.click={session.blot()}>
        <Icon name={icons.droplet_off}/>"Blot"
      </button>
    </div>
  </section>
}

data Row { temper: Temper, wakings: Text, mean_gain: Text, dried_out: Text }

Row is fields.Fields

table title_of(temper: Temper) -> Str {
  :quick    => "Quick risers"
  :middling => "Middling"
  :patient  => "Patient"
}

view Lines(crevice: Crevice) {
  live lines = Temper.all.map(temper => session.state.count.earned.of(crevice, temper))
  live rows = Temper.all.map(temper => {
    line = @lines[Int(temper)]
    Row {
      temper,
      wakings: line.wakings.with_commas(),
      mean_gain: figures.mean_gain(line),
      dried_out: line.dried_out.with_commas(),
    }
  })

  live columns = [
    data_table.column("temper", "Bears", sortable: false),
    data_table.column("wakings", "Wakings", sortable: false, numeric: true),
    data_table.column("mean_gain", "Mean gain", sortable: false, numeric: true),
    data_table.column("dried_out", "Dried out", sortable: false, numeric: true),
  ]
  live table = data_table.table(@rows, row => "{row.temper.name}", @columns)

  <data_table.Table
    class="lines"
    table={@table}
    label="What waking earns in {crevice.label}"
    cards={false}
  >
    view cell(row, field) {
      ink = inks.for_delay(inks.typical_delay(row.temper))
      <span style.color="rgb({ink.r} {ink.g} {ink.b})">
        if field == "temper" { {title_of(row.temper)} } else { "{@table.cell_text(row, field)}" }
      </span>
    }
  </data_table.Table>
}
