// Who owns each field, and when that changes.
import ./grid { Field, all_fields, field_count }
import ./river { Bank, River }
import ./terrain { Shift }

pub table Estate | title: Str | home: Bank {
  north          | "North"    | :north
  south          | "South"    | :south
}

pub fn Estate.rival(self) -> Estate {
  if self == :north { :south } else { :north }
}

// Each field has one entry, so it can't have two owners or none.
pub type Deeds { owners: [Estate; field_count] }

// The treaty begins by giving each estate its own bank.
pub fn Deeds.along(river: River) -> Deeds {
  var owners = [Estate.north; field_count]
  for field in all_fields {
    if river.bank_of(field) == :south { owners[field.index()] = :south }
  }

  Deeds { owners }
}

pub fn Deeds.owner(self, field: Field) -> Estate { @owners[field.index()] }

pub fn Deeds.held_by(self, estate: Estate) -> Int { @owners.count(owner => owner == estate) }

pub proof fn every_field_is_counted_once(deeds: Deeds) {
  claim deeds.held_by(:north) + deeds.held_by(:south) == field_count
}

// Applies the treaty to one shift of the river.
pub fn Deeds.settle(edit self, shift: Shift) {
  // A cutoff changes nothing.
  claim if shift.movement == :cutoff { self == old self }

  // A field that creeps joins the land that faced it, and no other field changes hands.
  claim if shift.movement == :creep { @owner(shift.field) == (old self).owner(shift.facing) }
  claim every field: Field {
    field == shift.field or @owner(field) == (old self).owner(field)
  }

  match shift.movement {
    :creep => @owners[shift.field.index()] = @owner(shift.facing)
    :cutoff => {}
  }
}

// Returns the deeds once each of a flood's shifts has been settled in turn.
pub fn Deeds.settled(self, shifts: [Shift]) -> Deeds {
  var deeds = self
  for shift in shifts { deeds.settle(shift) }
  deeds
}

// Whether the river lies between the field and its owner's own bank.
pub fn Deeds.is_stranded(self, field: Field, river: River) -> Bool {
  river.bank_of(field) != @owner(field).home
}
