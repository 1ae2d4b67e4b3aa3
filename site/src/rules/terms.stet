// The terms that apply to every shipment: the limits, the way of packing, the timing and the rates.
import json { Json }
import ./units { Day, Days, Fee, Premium, Rate, Value }

// Ivory crosses a border only with a CITES certificate.
pub table Material | label: Str         | needs_cites: Bool {
  metal            | "Brass or iron"    | false
  ivory            | "Ivory"            | true
  wood             | "Wood"             | false
  terracotta       | "Terracotta"       | false
  beadwork         | "Beads or textile" | false
}

pub Material is Json

pub const most_places = 20

pub type Centimetres = Int where 1 <= it <= 3000, "Enter 1 to 3,000 cm."
pub type Kilograms = Int where 1 <= it <= 200_000, "Enter 1 to 200,000 kg."
pub type CubicMetres = Int where 1 <= it <= 1000, "Enter 1 to 1,000 m³."
pub type Thickness = Int where 1 <= it <= 50, "Enter 1 to 50 cm."
pub type Places = Int where 1 <= it <= most_places, "Enter 1 to 20."

// The first limit is the insurer's, and the rest are the carrier's.
pub data Limits is Json {
  value: Value = 5_000_000,
  crate_length: Centimetres = 300,
  crate_width: Centimetres = 200,
  crate_height: Centimetres = 160,
  crate_weight: Kilograms = 500,
  shipment_weight: Kilograms = 1500,
  shipment_volume: CubicMetres = 10,
}

// The foam on each side of an object, in centimetres.
pub data Padding is Json {
  metal: Thickness = 5,
  ivory: Thickness = 10,
  wood: Thickness = 7,
  terracotta: Thickness = 10,
  beadwork: Thickness = 5,
}

pub fn Padding.around(self, material: Material) -> Thickness {
  match material {
    :metal => @metal
    :ivory => @ivory
    :wood => @wood
    :terracotta => @terracotta
    :beadwork => @beadwork
  }
}

pub fn Padding.set(edit self, material: Material, thickness: Thickness) {
  claim every other: Material {
    @around(other) == if other == material { thickness } else { (old self).around(other) }
  }

  match material {
    :metal => @metal = thickness
    :ivory => @ivory = thickness
    :wood => @wood = thickness
    :terracotta => @terracotta = thickness
    :beadwork => @beadwork = thickness
  }
}

pub data Packing is Json { padding: Padding = Padding {}, most_in_a_crate: Places = 4 }

pub data Timing is Json {
  days_to_pack: Days = 14,
  // How long an object that's ready may be kept back to share a shipment.
  longest_wait: Days = 60,
  not_before: Day? = none,
}

// The rates that don't depend on the lending city.
pub data Rates is Json {
  crate_each: Fee = 250,
  crate_per_square_metre: Fee = 140,
  insurance_percent: Premium = 0.35,
  courier_days: Days = 4,
  courier_per_day: Fee = 220,
  second_courier_above: Value = 4_000_000,
  cites_each: Fee = 180,
  handling_per_crate: Fee = 160,
  arrival_per_shipment: Fee = 2400,
}

pub table Currency | symbol: Str | label: Str {
  usd              | "$"         | "US dollars"
  eur              | "€"         | "Euros"
  gbp              | "£"         | "Pounds sterling"
  ngn              | "₦"         | "Naira"
}

pub Currency is Json

pub data Terms is Json {
  limits: Limits = Limits {},
  packing: Packing = Packing {},
  timing: Timing = Timing {},
  rates: Rates = Rates {},
  currency: Currency = :usd,
  naira_per_unit: Rate? = none,
}

// The rate for showing amounts in naira too, unless they already are.
pub fn Terms.naira_rate(self) -> Rate? {
  if @currency is :ngn { none } else { @naira_per_unit }
}
