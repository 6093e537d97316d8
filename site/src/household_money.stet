// The part of a household's screen that's about money.
import locale
import extra/data_table
import widgets/dialog
import ../../share/cartons { in_cartons }
import ../../share/money { in_money }
import ../../src/ledger
import ../../src/statement { Line, Recorded, Statement }
import ./money_forms { EntryForm, OwnPriceForm }
import ./page_buttons { PageButtons }
import ./words { balance_in_words, kind_name }

pub view HouseholdMoney(id: Text, statement: Statement, is_keeper: Bool) {
  <div class="columns">
    <div class="card stack account">
      <h2>"Price and balance"</h2>
      <dl class="amounts">
        <div><dt>"Price"</dt><dd>"{in_money(statement.price, statement.sign)} a carton"</dd></div>
        <div><dt>"Balance"</dt><dd>{balance_in_words(statement.balance, statement.sign)}</dd></div>
      </dl>
      if is_keeper { <OwnPriceForm id={id} saved={statement.own_price}/> }
    </div>
    if is_keeper { <EntryForm id={id}/> }
  </div>
  if not statement.lines.is_empty() {
    <StatementTable id={id} lines={statement.lines} sign={statement.sign} is_keeper={is_keeper}/>
  }
}

view StatementTable(id: Text, lines: List<Line>, sign: Text, is_keeper: Bool) {
  live columns = [
    data_table.column("item", "For", sortable: false),
    data_table.column("day", "Date", sortable: false),
    data_table.column("amount", "Amount", sortable: false),
    data_table.actions_column("Actions", width: 88),
  ].filter(column => is_keeper or not column.is_actions)
  live table = data_table.table(lines, line => line_id(line), @columns)

  <h2>"Statement"</h2>
  <data_table.Table table={@table} label="Statement" class="statement">
    view cell(line, field) {
      match (field, line.item) {
        ("item", :week(eggs)) => "{in_cartons(eggs.cartons)} at {in_money(eggs.price, sign)}"
        ("item", :entry(entry)) => <EntryTitle entry={entry}/>
        ("day", :week(_)) => "Week of {locale.date(line.day)}"
        ("day", :entry(_)) => "{locale.date(line.day)}"
        ("amount", :entry(entry)) if entry.is_void => <s>{signed_amount(line, sign)}</s>
        ("amount", _) => "{signed_amount(line, sign)}"
        (_, :entry(entry)) if not entry.is_void => <VoidButton
          id={id}
          line={line}
          entry={entry}
          sign={sign}
        />
        else => {}
      }
    }
  </data_table.Table>
  <PageButtons table={@table}/>
}

fn line_id(line: Line) -> Text {
  match line.item {
    :week(_) => "week {line.day}"
    :entry(entry) => "entry {entry.number}"
  }
}

fn signed_amount(line: Line, sign: Str) -> Text {
  "{if line.amount < 0 { "−" } else { "" }}{in_money(line.amount.abs(), sign)}"
}

view EntryTitle(entry: Recorded) {
  <div class="entry">
    {kind_name(entry.kind)}
    if entry.is_void { " " <span class="badge danger">"Void"</span> }
    if not entry.note.is_blank() { <small class="muted">{entry.note}</small> }
  </div>
}

view VoidButton(id: Text, line: Line, entry: Recorded, sign: Text) {
  live what = "the {kind_name(entry.kind).lower_ascii()} of {in_money(line.amount.abs(), sign)}"

  fn void() {
    detail = "It will count for nothing, and stay listed as void. This can't be undone."
    if await dialog.confirm("Void {@what}?", detail, accept: "Void it", is_destructive: true) {
      await Server.ledger.void(id, entry.number)
    }
  }

  <button class="small" aria-label="Void {@what}" on.click={await void()}>"Void"</button>
}
