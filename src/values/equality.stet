// Compares two values, at any depth.

part of value

// Two values that still have to be compared.
data Rivals { left: read Value, right: read Value }

spec fn all_equal(pending: [Rivals]) -> Bool {
  every rivals in pending { rivals.left == rivals.right }
}

// Gives the same answer as `==`, but keeps its own stack, so the values may be of any depth.
pub fn Value.equals(self, other: Value) -> Bool {
  claim result == (self == other)
  claim terminates
  claim never panics

  var pending: List<Rivals> = [Rivals { left: self, right: other }]
  while pending.pop() is some(next) {
    invariant (self == other) == all_equal(pending)
    decreases pending.sum(rivals => rivals.left.weight())

    if not are_alike(next.left, next.right) { return false }
    pending.append(paired_children(next.left, next.right))
  }

  true
}

// Compares two values without looking inside their children.
fn are_alike(left: Value, right: Value) -> Bool {
  match (left, right) {
    (:bool(a), :bool(b)) => a == b
    (:int(a), :int(b)) => a == b
    (:float32(a), :float32(b)) => a == b
    (:float64(a), :float64(b)) => a == b
    (:text(a), :text(b)) => a == b
    (:bytes(a), :bytes(b)) => a == b
    (:list(a), :list(b)) => a.size == b.size
    (:record(a), :record(b)) => a.size == b.size and a.all((name, _) => b.has(name))
    (:case(a, _), :case(b, _)) => a == b
    else => false
  }
}

fn paired_children(left: Value, right: Value) -> List<Rivals> {
  proved require are_alike(left, right)
  claim (left == right) == all_equal(result)
  claim result.sum(rivals => rivals.left.weight()) < left.weight()

  proof weight_of_record(left)
  match (left, right) {
    (:list(a), :list(b)) => List.filled_by(a.size, at => Rivals { left: a[at], right: b[at] })
    (:record(a), :record(b)) =>
      List.filled_by(a.size, at => Rivals { left: a.value_at(at), right: b.value[a.key_at(at)] })
    (:case(_, a), :case(_, b)) => [Rivals { left: a.value, right: b.value }]
    else => []
  }
}
