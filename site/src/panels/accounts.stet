// The statement that ends a week.
import fields
import extra/data_table
import ../game
import ../rules/statement { Figures, Statement, balance }
import ../rules/ticks { clock, ticks_per_second }
import ../rules/week { Weekday }
import ./best_week_note { BestWeekNote }
import ./main_button { MainButton }
import ./modal { Modal }

data Row { day: Text, stars: Int, time: Text, treats: Text, total: Text }
Row is fields.Fields

fn row(day: Str, figures: Figures) -> Row {
  Row {
    day,
    stars: figures.stars,
    time: clock(figures.seconds * ticks_per_second),
    treats: "${figures.treats}",
    total: "${figures.total}",
  }
}

pub view Accounts(statement: Statement) {
  live rows =
    Weekday.all.map(day => row(day.label, statement.rows[Int(day)])) + [row("Week", statement.sums)]
  live columns = [
    data_table.column("day", "Day", sortable: false),
    data_table.column("stars", "Stars", sortable: false),
    data_table.column("time", "Time", sortable: false, numeric: true),
    data_table.column("treats", "Treats with tax", sortable: false, numeric: true),
    data_table.column("total", "Total", sortable: false, numeric: true),
  ]
  live table = data_table.table(@rows, it => it.day, @columns)

  <Modal class="poster statement" aria-label="Statement" on.close={game.new_trip()}>
    <h2 tabindex="-1" autofocus>"Your week's statement"</h2>
    <data_table.Table table={@table} label="The five days" cards={false}/>
    <p class="total">"Treat money: {balance(statement.money_left)}"</p>
    <BestWeekNote/>
    // A statement that's closed is gone for good, so an Enter that was meant for the receipt
    // mustn't close it.
    <MainButton enter_delay={1s} on.press={game.new_trip()}>"Done"</MainButton>
  </Modal>
}
