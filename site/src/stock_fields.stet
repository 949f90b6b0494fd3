// What the plant's dialog asks of a tank until a day is closed: its opening stock.
import ./rules/plant { Stock }

const no_stock = Stock { liters: 0, age: 0 }

pub view StockNote() {
  <p class="muted">"One that opens with no liters but an age is empty and unwashed."</p>
}

pub view StockFields(edit stock: Stock?) {
  var typed = @stock else no_stock

  fn keep() {
    @stock = if @typed == no_stock { none } else { @typed }
  }

  <label>
    "Opens with, L"
    <input name="liters" inputmode="numeric" value={edit @typed.liters} on.input={keep()}/>
  </label>
  <label>
    "Its age, hours"
    <input name="age" inputmode="numeric" value={edit @typed.age} on.input={keep()}/>
  </label>
}
