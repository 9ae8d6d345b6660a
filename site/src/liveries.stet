// Each truck's name, in Haitian Creole, and its colors. The first color is also the one that it
// paints its route in.
import ./purses { DriverId }

pub table Livery   | motto: Str       | meaning: Str          | body: u32 | trim: u32 {
  god_is_good      | "Bondye Bon"     | "God is good"         | 0xe8243f  | 0xffd21f
  patience         | "Pasyans"        | "Patience"            | 0x1f62e6  | 0xffe9b0
  sunshine         | "Bèl Solèy"      | "Lovely sun"          | 0xffc400  | 0xe8243f
  hope             | "Lespwa Fè Viv"  | "Hope keeps us alive" | 0x10a64a  | 0xffd21f
  love             | "Lanmou"         | "Love"                | 0xff4fa3  | 0x19d3e6
  little_by_little | "Piti Piti"      | "Little by little"    | 0xff7412  | 0x1f62e6
  thank_you        | "Mèsi Manman"    | "Thank you, Mother"   | 0x8a3ddb  | 0xffc400
  mermaid          | "Lasirèn"        | "The mermaid"         | 0x00c2dc  | 0xff4fa3
  hummingbird      | "Wanga Nègès"    | "Hummingbird"         | 0x9ad91a  | 0x8a3ddb
  hold_on          | "Kenbe La"       | "Hang in there"       | 0x1d2c86  | 0xff7412
  no_trouble       | "Pa Gen Pwoblèm" | "No problem"          | 0xa8125f  | 0x7ef0c0
  many_hands       | "Men Anpil"      | "Many hands"          | 0x008578  | 0xffa8c8
}

pub fn of(driver: DriverId) -> Livery { Livery.all[driver] }

expect Livery.all.size == purses.driver_count
