// Money that one parent has paid the other.
import ./dates { Day, Quarter }
import ./money { Cents }
import ./sides { Side }

// It counts toward the statement for `quarter`, though it's usually paid after that has ended.
pub data Transfer { key id: Int, payer: Side, amount: Cents, day: Day, quarter: Quarter }

// What it takes off a parent's debt, up to the end of a quarter.
pub fn Transfer.paid_by(self, side: Side, through: Quarter) -> Cents {
  if @payer == side and @quarter <= through { @amount } else { 0 }
}

pub fn Transfer.swapped(self) -> Transfer { Transfer { ..self, payer: @payer.other() } }
