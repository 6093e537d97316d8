// The keeper's list of who owes, and who is in credit.
import extra/data_table
import ../../share/money { in_money }
import ../../src/balances { Balance }
import ./layout { HouseholdLink, Shell }
import ./page_buttons { PageButtons }
import ./words { balance_in_words }

view MoneyScreen() at "/money" in Shell {
  live books = await Server.balances.list()

  <title>"Money"</title>
  <hgroup>
    <h1>"Money"</h1><p>"To record a payment or another entry, open its household."</p>
  </hgroup>
  <div class="card counter">
    <dl class="amounts">
      <div><dt>"Owed"</dt><dd>{in_money(@books.owed, @books.sign)}</dd></div>
      <div><dt>"In credit"</dt><dd>{in_money(@books.in_credit, @books.sign)}</dd></div>
    </dl>
  </div>
  if @books.households.is_empty() {
    <p class="empty">"Nobody owes anything, and nobody is in credit."</p>
  } else {
    <BalanceTable households={@books.households} sign={@books.sign}/>
  }
}

view BalanceTable(households: List<Balance>, sign: Text) {
  live columns = [
    data_table.column("name", "Household", sortable: false),
    data_table.column("amount", "Balance", sortable: false),
  ]
  live table = data_table.table(households, it => it.id, @columns)

  <data_table.Table table={@table} label="Balances" class="balances" cards={false}>
    view cell(balance, field) {
      if field == "name" {
        <HouseholdLink id={balance.id} number={balance.number} name={balance.name}/>
      } else {
        {balance_in_words(balance.amount, sign)}
      }
    }
  </data_table.Table>
  <PageButtons table={@table}/>
}
