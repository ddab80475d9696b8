// Who a tomato is, and the rule for bruising. Forces are in newtons, and a medium tomato weighs
// one.
import json { Json }

pub table Girth | label: Str | radius: F64 | weight: F64 {
  small         | "Small"    | 0.86        | 0.65
  medium        | "Medium"   | 1.0         | 1.0
  large         | "Large"    | 1.15        | 1.7
}

pub Girth is Json

// Everything about a tomato that never changes. Its firmness is the most force that it can take.
pub data Identity { name: Text, girth: Girth, firmness: Size, came_bruised: Bool = false }

// Other files can read these fields but can't write them, so `feel` is the only way to change one.
pub type Tomato { pub readonly identity: Identity, pub readonly hardest_knock: F64 }
  claim @hardest_knock >= 0.0

pub fn Tomato.new(take identity: Identity) -> Tomato {
  claim result.identity == old identity and result.hardest_knock == 0.0

  Tomato { identity, hardest_knock: 0.0 }
}

pub fn Tomato.name(self) -> Str { @identity.name }

pub fn Tomato.is_bruised(self) -> Bool {
  @identity.came_bruised or @hardest_knock > F64(@identity.firmness)
}

// Takes the force of one contact. Forces never add up, so a thousand light knocks do no harm.
pub fn Tomato.feel(edit self, force: F64) {
  claim @identity == old @identity
  claim @is_bruised() == ((old self).is_bruised() or force > F64(@identity.firmness))
  claim @hardest_knock == if force > old @hardest_knock { force } else { old @hardest_knock }

  if force > @hardest_knock { @hardest_knock = force }
}
