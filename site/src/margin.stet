// What's written in the form's margin: a row's fee, or an ending's list price.
import ./currency { Currency }
import ./survey { Price, Variant }

table Kind  | class: Literal {
  blank     | "blank"
  price     | "price typed"
  from_list | "price typed"
  stamp     | "stamp"
}

pub type Cell { pub readonly text: Text, kind: Kind }

pub fn Cell.of_price(price: Price?, currency: Currency) -> Cell {
  amount = price else return Cell { text: "Price?", kind: :blank }
  Cell { text: currency.format(amount), kind: :price }
}

// A name that has an owner shows that in place of its fee.
pub fn Cell.of_row(variant: Variant, fee: Price?, currency: Currency) -> Cell {
  match (variant.mark, variant.price, fee) {
    (:taken, _, _) => Cell { text: "Taken", kind: :stamp }
    (:ours, _, _) => Cell { text: "Ours", kind: :stamp }
    (_, none, some(listed)) => Cell { text: currency.format(listed), kind: :from_list }
    else => Cell.of_price(fee, currency)
  }
}

// What a screen reader is told.
pub fn Cell.description(self) -> Text {
  if @kind == :from_list { "{@text}, list price" } else { @text }
}

pub view Margin(cell: Cell) {
  <span class={cell.kind.class}>{cell.text}</span>
  if cell.kind == :from_list { " " <small class="source">"list"</small> }
}
