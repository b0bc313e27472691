// The money of a season that's finished, stone by stone.
import fields
import extra/data_table
import ../money { dollars }
import ../rules/design { Design }
import ../rules/season { Season, Trade }

data Line { stone: Text, fees: Text, cost: Text, sale: Text, gain: Text }
Line is fields.Fields

fn line_of(design: Design, trade: Trade) -> Line {
  sign = if trade.gain() < 0 { "−" } else if trade.gain() > 0 { "+" } else { "" }
  Line {
    stone: design.title,
    fees: dollars(trade.fees()),
    cost: if trade.is_passed { "Passed" } else { dollars(trade.cost) },
    sale: dollars(trade.sale),
    gain: sign + dollars(trade.gain().abs()),
  }
}

pub view Statement(season: Season) {
  live trades = season.earlier + [season.trade]
  live lines = Design.all.filter_map(design => line_of(design, try @trades.get(Int(design))))
  live columns = [
    data_table.column("stone", "Stone", sortable: false),
    data_table.column("fees", "Fees", sortable: false, numeric: true),
    data_table.column("cost", "Cost", sortable: false, numeric: true),
    data_table.column("sale", "Sale", sortable: false, numeric: true),
    data_table.column("gain", "Gain or loss", sortable: false, numeric: true),
  ]
  live table = data_table.table(@lines, line => line.stone, @columns)

  // The page may have been scrolled, or have followed the focus to the certificate below. From the
  // top it shows the stone, and the statement if that's beside it.
  task start_from_the_top { Window.scroll("html", 0, 0) }

  <section class="statement">
    <h3>"Statement for season {season.number()}"</h3>
    <data_table.Table table={@table} label="Statement" cards={false}/>
    <p>"Final purse " <strong>{dollars(season.purse())}</strong></p>
  </section>
}
