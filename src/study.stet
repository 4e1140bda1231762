// What the class measured.
import big { Integer }
import ./fraction { Fraction }

pub type Group = first | second

pub fn Group.other(self) -> Group {
  if self == :first { :second } else { :first }
}

pub type GroupSize = Size where it >= 1

// The shape of a study, which is all that shuffling needs to know.
pub data Design { first_size: GroupSize, second_size: GroupSize, is_paired: Bool }
  where not is_paired or first_size == second_size

pub fn Design.size(self) -> Int { @first_size + @second_size }

pub fn Design.size_of(self, group: Group) -> GroupSize {
  match group {
    :first => @first_size
    :second => @second_size
  }
}

// `values` has the first group's measurements and then the second's, so in a paired study the
// partner of value `i` is value `first_size + i`. Each is a whole number of the last decimal place:
// with two `places`, 1.5 is 150.
pub data Study {
  first_name: Text,
  second_name: Text,
  design: Design,
  values: List<Integer>,
  places: Size,
} where values.size == design.first_size + design.second_size

pub fn Study.name_of(self, group: Group) -> Str {
  match group {
    :first => @first_name
    :second => @second_name
  }
}

pub fn Study.measurements(self) -> List<Fraction> {
  @values.map(value => Fraction.decimal(value, @places))
}

// Returns the lowest measurement and the highest.
pub fn Study.extent(self) -> (Fraction, Fraction) {
  (low, high) = fraction.extent(@values)
  (Fraction.decimal(low, @places), Fraction.decimal(high, @places))
}

// The smallest difference that two measurements could have, such as 0.01.
pub fn Study.last_place(self) -> Fraction { Fraction.decimal(Integer.from_int(1), @places) }
