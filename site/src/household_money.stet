// The part of a household's screen that's about money.
import locale
import extra/data_table
import widgets/dialog
import ../../share/cartons { in_cartons }
import ../../share/money { in_money }
import ../../src/ledger
import ../../src/statement { StatementRow, Recorded, Statement }
import ./money_forms { EntryForm, OwnPriceForm }
import ./page_buttons { PageButtons }
import ./words { balance_in_words, kind_name }

pub view HouseholdMoney(id: Text, statement: Statement, is_keeper: Bool) {
  <div class="columns">
    <div class="card stack account">
      <h2>"Price and balance"</h2>
      <dl class="amounts">
        <div><dt>"Price"</dt><dd>"{in_money(statement.price, statement.sign)} a carton"</dd></div>
        <div><dt>"Balance"</dt><dd>{balance_in_words(statement.balance, statement.sign)}</dd></div>
      </dl>
      if is_keeper { <OwnPriceForm id={id} saved={statement.own_price}/> }
    </div>
    if is_keeper { <EntryForm id={id}/> }
  </div>
  if not statement.rows.is_empty() {
    <StatementTable id={id} rows={statement.rows} sign={statement.sign} is_keeper={is_keeper}/>
  }
}

view StatementTable(id: Text, rows: List<StatementRow>, sign: Text, is_keeper: Bool) {
  live columns = [
    data_table.column("item", "For", sortable: false),
    data_table.column("day", "Date", sortable: false),
    data_table.column("amount", "Amount", sortable: false),
    data_table.actions_column("Actions", width: 88),
  ].filter(column => is_keeper or not column.is_actions)
  live table = data_table.table(rows, row => row_id(row), @columns)

  <h2>"Statement"</h2>
  <data_table.Table table={@table} label="Statement" class="statement">
    view cell(row, field) {
      match (field, row.item) {
        ("item", :week(eggs)) => "{in_cartons(eggs.cartons)} at {in_money(eggs.price, sign)}"
        ("item", :entry(entry)) => <EntryTitle entry={entry}/>
        ("day", :week(_)) => "Week of {locale.date(row.day)}"
        ("day", :entry(_)) => "{locale.date(row.day)}"
        ("amount", :entry(entry)) if entry.is_void => <s>{signed_amount(row, sign)}</s>
        ("amount", _) => "{signed_amount(row, sign)}"
        (_, :entry(entry)) if not entry.is_void => <VoidButton
          id={id}
          row={row}
          entry={entry}
          sign={sign}
        />
        else => {}
      }
    }
  </data_table.Table>
  <PageButtons table={@table}/>
}

fn row_id(row: StatementRow) -> Text {
  match row.item {
    :week(_) => "week {row.day}"
    :entry(entry) => "entry {entry.number}"
  }
}

fn signed_amount(row: StatementRow, sign: Str) -> Text {
  "{if row.amount < 0 { "−" } else { "" }}{in_money(row.amount.abs(), sign)}"
}

view EntryTitle(entry: Recorded) {
  <div class="entry">
    {kind_name(entry.kind)}
    if entry.is_void { " " <span class="badge danger">"Void"</span> }
    if not entry.note.is_blank() { <small class="muted">{entry.note}</small> }
  </div>
}

view VoidButton(id: Text, row: StatementRow, entry: Recorded, sign: Text) {
  live what = "the {kind_name(entry.kind).lower_ascii()} of {in_money(row.amount.abs(), sign)}"

  fn void() {
    detail = "It will count for nothing, and stay listed as void. This can't be undone."
    if await dialog.confirm("Void {@what}?", detail, accept: "Void it", is_destructive: true) {
      await Server.ledger.void(id, entry.number)
    }
  }

  <button class="small" aria-label="Void {@what}" on.click={await void()}>"Void"</button>
}
