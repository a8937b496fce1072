// The stored data, and the rules that every change to it has to follow.
import server/saved_state
import server/store
import ./calendars { Calendar }
import ./cases { Case }
import ./names { Name }
import ./refusals { Refusal }
import ./rulebook { RuleSet }

pub type State {
  pub calendars: store.Table<Name, Calendar> = store.Table(),         // by court
  pub rule_sets: store.Table<(Name, Name), RuleSet> = store.Table(),  // by court and kind
  pub cases: store.Table<Name, Case> = store.Table(),
}

pub State is store.Tables

pub const database = saved_state.Database<State>.new()

pub fn State.new() -> State { State {} }

pub State is saved_state.Stored {
  fn rules(_before: State, _after: State, edit _tx: saved_state.Tx) {}
}

pub fn State.case(self, name: Name) -> Case {
  @cases.get(name) else fail Refusal { code: :not_found, message: "there's no case {name}" }
}
