// Which records have to be accepted, and what each refusal has to mean. Only claims use these.

import ./records { Expense, Gift, Problem, Purpose }
import ./rules

pub spec fn is_listed(purposes: [Purpose], name: Str) -> Bool {
  any purpose in purposes { purpose.name == name }
}

// Whether going from parent to parent leads back to this purpose.
pub spec fn is_circular(purposes: [Purpose], purpose: Purpose) -> Bool {
  purpose.parent is some(parent) and rules.is_part_of(purposes, parent, purpose.name, purposes.size)
}

pub spec fn form_a_tree(purposes: [Purpose]) -> Bool {
  (every j in 0..purposes.size {
    every i in 0..j { purposes[i].name != purposes[j].name }
  })
    and (every purpose in purposes {
      if purpose.parent is some(parent) { is_listed(purposes, parent) }
    })
    and every purpose in purposes { not is_circular(purposes, purpose) }
}

// Whether the purposes really have this problem, in the record that it names.
pub spec fn purposes_have(purposes: [Purpose], problem: Problem) -> Bool {
  match problem {
    :duplicate_purpose(name) => any j in 0..purposes.size {
      purposes[j].name == name and any i in 0..j { purposes[i].name == name }
    }
    :unknown_parent(name, parent) => not is_listed(purposes, parent) and any purpose in purposes {
      purpose.name == name and purpose.parent is some(named) and named == parent
    }
    :circular_purpose(name) => any purpose in purposes {
      purpose.name == name and is_circular(purposes, purpose)
    }
    else => false
  }
}
