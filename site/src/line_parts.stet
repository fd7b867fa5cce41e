// The two parts of a line's amount. The server has its own, for the rows that it saves.
import ../../share/money { Usd }
import ../../src/lines { Details }

pub fn restricted(line: Details) -> Usd { line.restriction?.amount else 0 }

pub fn movable(line: Details) -> Usd { line.amount - restricted(line) }
