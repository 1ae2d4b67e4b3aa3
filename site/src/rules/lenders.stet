// The cities that objects leave from, and the institutions that hold them.
import json { Json }
import ./units { Fee, Name, Percent, Rate }

pub table Cost | label: Str {
  crates       | "Crates"
  freight      | "Air freight"
  couriers     | "Couriers"
  insurance    | "Insurance"
  permits      | "Permits"
  handling     | "Handling"
}

// How much of each cost an institution has agreed to bear. Benin City bears the rest.
pub data Agreement is Json {
  crates: Percent = 0,
  freight: Percent = 0,
  couriers: Percent = 0,
  insurance: Percent = 0,
  permits: Percent = 0,
  handling: Percent = 0,
}

pub fn Agreement.share(self, cost: Cost) -> Percent {
  match cost {
    :crates => @crates
    :freight => @freight
    :couriers => @couriers
    :insurance => @insurance
    :permits => @permits
    :handling => @handling
  }
}

pub fn Agreement.set(edit self, cost: Cost, share: Percent) {
  claim every other: Cost {
    @share(other) == if other == cost { share } else { (old self).share(other) }
  }

  match cost {
    :crates => @crates = share
    :freight => @freight = share
    :couriers => @couriers = share
    :insurance => @insurance = share
    :permits => @permits = share
    :handling => @handling = share
  }
}

// A new city starts with placeholder rates, and the page says so until they're marked as quoted.
pub data City is Json {
  key id: Int,
  name: Name,
  freight_per_kg: Rate = 9,
  courier_fare: Fee = 2500,
  export_permit: Fee = 120,
  is_quoted: Bool = false,
}

pub data Lender is Json { key id: Int, name: Name, city: Int, agreement: Agreement = Agreement {} }
