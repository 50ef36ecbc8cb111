// One rule: who it's for, and the values that it gives them.
import ./words { Name, Values }

pub const max_values = 32

pub data Rule { segment: Name, values: Values }

pub fn Rule.settings(self) -> List<Name> { @values.keys() }
