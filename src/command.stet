// What an official can enter. Each command closes or lifts one cause, in each area that it names.
import /share/areas { Cause, Name, Reason }
import ./area { general }

pub type Command = add(Name, Reason) | close(Name, Reason) | reopen(Name)

pub fn Command.cause(self) -> Cause { general }

pub fn Command.areas(self) -> List<Name> {
  match self {
    :add(area, _) | :close(area, _) | :reopen(area) => [area]
  }
}
