// Finds the extensions and permanent keepings whose files have left the inventory. Such a file may
// be there under a new number, where nothing would keep it.
import time { Date }
import ./cells { Mistakes, Unread }
import ./decisions { Decision, Ledger, history_of, is_retained }
import ./explain
import ./records { File, Town }
import ./tables { Tables }

pub spec fn has_all_it_keeps(town: Town, ledger: Ledger, today: Date) -> Bool {
  opaque
  every kept: File {
    if is_retained(ledger.standing(kept), today) {
      any file in town.files { file.key() == kept.key() }
    }
  }
}

fn keeps(decision: Decision, today: Date) -> Bool {
  decision.taken_back is none
    and (decision.choice is :keep_permanently or decision.choice is :extend(last) and today <= last)
}

// A file's key, and the latest decision that keeps it.
data Keeping { key: Text, decision: Decision }

fn keepings_in(ledger: Ledger, today: Date) -> List<Keeping> {
  claim every kept: File {
    if is_retained(ledger.standing(kept), today) {
      any keeping in result { keeping.key == kept.key() }
    }
  }

  claim every keeping in result { is_in_force(keeping, ledger, today) }

  var found = List<Keeping>()
  for key, history in ledger.decisions {
    invariant every done, decisions in ledger.decisions {
      if not _rest.has(done) and decisions.any(each => keeps(each, today)) {
        any keeping in found { keeping.key == done }
      }
    }

    decision = history.last_where(each => keeps(each, today)) else continue
    found.push(Keeping { key, decision })
  }

  found
}

spec fn is_in_force(keeping: Keeping, ledger: Ledger, today: Date) -> Bool {
  history_of(ledger, keeping.key).has(keeping.decision) and keeps(keeping.decision, today)
}

fn without_rows(town: Town, unread: Unread, ledger: Ledger, today: Date) -> List<Keeping> {
  claim if result.is_empty() and unread == Unread {} { has_all_it_keeps(town, ledger, today) }

  // No file that's there, or may be, is called missing, nor one that nothing keeps.
  claim every keeping in result {
    is_in_force(keeping, ledger, today)
      and not unread.may_have(keeping.key)
      and every file in town.files { file.key() != keeping.key }
  }

  found = keepings_in(ledger, today)
  if found.is_empty() { return [] }
  present = Set.of(town.files.map(file => file.key()))
  found.filter(keeping => not present.has(keeping.key) and not unread.may_have(keeping.key))
}

// Returns a mistake for each. `ledgers` has each town's decisions, in the same order.
pub fn lost_rows(tables: Tables, ledgers: [Ledger], today: Date) -> Mistakes {
  require ledgers.size == tables.towns.size
  claim if result.lines.is_empty() and tables.unread == Unread {} {
    every at, town in tables.towns { has_all_it_keeps(town, ledgers[at], today) }
  }

  var mistakes = Mistakes {}
  for at, town in tables.towns {
    for keeping in without_rows(town, tables.unread, ledgers[at], today) {
      Keeping { key, decision } = keeping

      // A decision has only its file's key, which is in lower case.
      file = explain.titled(key.upper_ascii(), decision.title)
      mistakes.add(
        "inventory.csv",
        "{town.name} no longer has {file}, which is {explain.choice_text(decision.choice)}. Put its row back. If the row really has to go, take that decision back first",
      )
    }
  }

  mistakes
}
