// There are two routes, and most things come in pairs.
import json { Json }

pub table Side | label: Str {
  main         | "Main"
  backup       | "Backup"
}

pub Side is Json

pub fn Side.other(self) -> Side {
  if self == :main { :backup } else { :main }
}

pub data Both<T> { main: T, backup: T }
pub Both<T: Json> is Json

pub fn Both.on(self, side: Side) -> edit T {
  if side == :main { @main } else { @backup }
}

pub fn Both.swapped<T: Copy>(self) -> Both<T> { Both { main: copy @backup, backup: copy @main } }
