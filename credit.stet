// The account of the refits that are made wider for the sake of a forecast. The adds pay for them,
// so however wrong the forecasts are, those refits cost only a few slots for each add.

const slots_per_add = 16

// `spent` is the total width of those refits.
pub type Credit { spent: Int }

pub fn Credit.new() -> Credit { Credit { spent: 0 } }

// Whether `adds` have paid for all that's been spent, or all but `overdraft` slots of it.
pub fn Credit.is_covered(self, adds: Int, overdraft: Int) -> Bool {
  @spent <= slots_per_add * adds + overdraft
}

pub fn Credit.spend(edit self, slots: Int) { @spent += slots }
