// The part of a household's screen that's about money.
import ../../share/money { in_money }
import ../../src/statement { Statement }
import ./money_forms { OwnPriceForm }
import ./words { balance_in_words }

pub view HouseholdMoney(id: Text, statement: Statement, is_keeper: Bool) {
  <div class="columns">
    <div class="card stack account">
      <h2>"Price and balance"</h2>
      <dl class="amounts">
        <div><dt>"Price"</dt><dd>"{in_money(statement.price, statement.sign)} a carton"</dd></div>
        <div><dt>"Balance"</dt><dd>{balance_in_words(statement.balance, statement.sign)}</dd></div>
      </dl>
      if is_keeper { <OwnPriceForm id={id} saved={statement.own_price}/> }
    </div>
  </div>
}
