// The two schemas that are being compared, and the pairs of their types.

// These are the rules for reading a value. They're a part because most are methods of Comparison.
part spec/rules

import ./building/circles { inner_of, rank_of }
import ./building/graph { Cases, FieldNode, Node, TypeId, is_valid }
import ./building/marks { Mark }
import ./schema { Schema }
import ./spec/finite_values { has_finite_values }
import ./values/primitive { Primitive, Widenings, widened, widened_value_is_valid }
import ./values/value { Part, Value, weight_of_record }

pub data Comparison { older: Schema, newer: Schema, widenings: Widenings }

// A type of the old schema, and the type of the new one that it's read as.
pub data Pair { older: TypeId, newer: TypeId }

pub fn Comparison.root(self) -> Pair {
  claim result.older == @older.root and result.newer == @newer.root

  Pair { older: @older.root, newer: @newer.root }
}
